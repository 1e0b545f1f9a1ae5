// cafe-notebook [OPTIONS] FILE...
//
// Reads the named files, prints the closing report, and may write a carry file. No other module
// uses a port.
import cli
import io
import ./book { Book }
import ./carry
import ./clock { minutes_per_day }
import ./evidence { Evidence }
import ./matching
import ./parse { Source }
import ./report
import ./visit { Visit }

type Minutes = Int where 0 <= it <= minutes_per_day
type Files = List<cli.File> where it.size > 0, "name at least one file"

// Matches an internet cafe's notebook to its computers' timers. The files hold lines like these:
//
//     hourly  Regular 20
//     package Night 80 8h 22:00-06:00
//     date    2027-01-08
//     shift   08:00-16:00 Ana
//     paid    09:05 PC1 20
//     timer   09:07-10:07 PC1
//     outage  14:00-14:30
//     owed    2027-01-07 02:00 PC1 4h 22:00-06:00 Jun
//     keep    30
data Options {
  files: Files,
  slack: Minutes = 15,  // how far off a time in the notebook may be
  gap: Minutes = 10,    // the longest wait between two sessions of a visit
  brief: Bool,          // leave out the list of visits
  small: Minutes = 0,   // fold the visits with no more than this unpaid, owed or lapsed
  carry: cli.File?,     // write the time that's still owed, to give with the next day's file
}

Options is cli.Cli {
  files as "FILE",
  slack as "--slack MINUTES",
  gap as "--gap MINUTES",
  small as "--small MINUTES",
  carry as "--carry FILE"
}

fn read_sources(files: [cli.File]) -> List<Source> {
  var sources = List<Source>()
  for file in files {
    sources.push(Source { name: "{file}", text: io.read_text(file.path()) })
  }

  sources
}

// Returns a file that has been named before, by any path. Its payments would be counted twice.
fn repeated_file(files: [cli.File], sources: [Source]) -> Size? {
  for later, source in sources {
    for earlier in 0..later {
      if sources[earlier].text != source.text { continue }
      if io.is_same_file(files[earlier].path(), files[later].path()) { return later }
    }
  }

  none
}

// Whether `target` is one of the files, by any path.
fn is_among(target: cli.File, files: [cli.File]) -> Bool {
  files.any(file => io.is_same_file(target.path(), file.path()))
}

// Whether saving to this path would lose nothing but an earlier carry file. A folder, a pipe or a
// device has nothing to read, and is left for the save to deal with.
fn is_free_for_carry(path: Path) -> Bool {
  claim if succeeds and result {
    any io.stat(asked) returned found { asked == path and found?.kind is not some(:file) }
      or any io.read(asked, _) returned contents { asked == path and parse.is_carry_file(contents) }
  }

  io.stat(path)?.kind is not some(:file) or parse.is_carry_file(io.read(path))
}

// What `--carry` names. If there's no telling what that is, it isn't safe to write.
type CarryFile =
  | not_wanted
  | free(Path)
  | being_read(cli.File)
  | other_kind(cli.File)
  | unknown(io.Error)

fn inspect_carry_file(options: Options) -> CarryFile {
  claim if result is :free(path) { is_free_for_carry(path) returned true }

  target = options.carry else return :not_wanted
  {
    if is_among(target, options.files) { return :being_read(target) }
    if is_free_for_carry(target.path()) { :free(target.path()) } else { :other_kind(target) }
  } catch e {
    :unknown(e)
  }
}

// Returns why the carry file wasn't written, if one was wanted.
fn save_carry_file(file: CarryFile, book: Book, visits: [Visit], small: Int) -> io.Error? {
  if file is :unknown(e) { return e }
  if file is :free(path) {
    io.save(path, carry.carry_text(book, visits, small)) catch e { return e }
  }

  none
}

// No file is changed, unless it has been looked at and found to be free.
claim before io.save(path, _, _) { is_free_for_carry(path) returned true }
claim never uses files except [files.read, io.save]

fn main() -> u8 {
  options = cli.read<Options>("cafe-notebook") catch e { return cli.report(e) }
  sources = read_sources(options.files) catch e { return io.report(2, "cafe-notebook: {e}") }
  repeated = repeated_file(options.files, sources) catch e {
    return io.report(2, "cafe-notebook: {e}")
  }

  if repeated is some(at) {
    return io.report(2, "cafe-notebook: {options.files[at]} is named twice")
  }

  carry_file = inspect_carry_file(options)
  match carry_file {
    :being_read(target) => {
      return io.report(2, "cafe-notebook: --carry would replace {target}, which is being read")
    }
    :other_kind(target) => return io.report(2, "cafe-notebook: {target} isn't a carry file")
    :not_wanted | :free(_) | :unknown(_) => {}
  }

  book = parse.read_book(sources) catch mistakes {
    for message in mistakes.messages { io.print_error(message) }
    return 1
  }

  visits = matching.find_visits(Evidence(book, options.slack), options.gap)

  // This comes first, since a reader that stops early ends the program.
  carry_error = save_carry_file(carry_file, book, visits, options.small)
  text = report.closing_report(book, visits, options.slack, options.brief, options.small)
  var code: u8 = 0
  io.with_stdout(add => add(text)) catch e {
    code = io.report(3, "cafe-notebook: the report is incomplete: {e}")
  }

  // This comes last, where it stays on the screen.
  if carry_error is some(e) {
    code = io.report(3, "cafe-notebook: the carry file can't be written: {e}")
  }

  code
}

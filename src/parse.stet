// Reads the owner's files into a Book, or lists every mistake in them.
import time
import unicode
import ./book { Book, OwedLine, Payment, Session, Shift }
import ./clock { Span }
import ./fields { BadLine, bad_line }
import ./ledger { Credit }
import ./prices { Kind, Offer }

pub data Source { name: Text, text: Text }

// Each message starts with its file and line, if it has one.
pub data Mistakes { messages: List<Text> }

table Keyword | form: Str {
  hourly      | "hourly NAME PRICE [FROM-UNTIL]"
  package     | "package NAME PRICE LENGTH [FROM-UNTIL]"
  date        | "date YYYY-MM-DD"
  shift       | "shift FROM-UNTIL ATTENDANT"
  paid        | "paid TIME SEAT AMOUNT [RATE-OR-PACKAGE]"
  timer       | "timer FROM-UNTIL SEAT [CUSTOMER]"
  outage      | "outage FROM-UNTIL"
  owed        | "owed YYYY-MM-DD TIME SEAT LENGTH FROM-UNTIL|any CUSTOMER"
  keep        | "keep DAYS"
}

// `file` is a position among the sources.
type Place { file: Size, line: Int }

// Something that only one line can have at any time.
type Resource = till | power | seat(Text)

type Booking { resource: Resource, span: Span, place: Place }

// A `date` line that couldn't be read is `unreadable`, so that it's reported just once.
type Today = unset | unreadable | known(time.Date)

type Parser {
  book: Book = Book {},
  // These go into the book once they're sorted, and known not to overlap.
  shifts: List<Shift> = [],
  outages: List<Span> = [],
  today: Today = :unset,
  seats: Map<Text, Text> = Map(),
  customers: Map<Text, Text> = Map(),
  bookings: List<Booking> = [],
  // Offers are looked up at the end, so that the price list can come in any file.
  named_offers: List<(Size, Text, Place)> = [],
  // These line up with the book's owed lines, until those are sorted.
  owed_places: List<Place> = [],
  minutes_brought: Size = 0,
  mistakes: List<(Place, Text)> = [],
}

// Returns a name as it was first typed, so that "pc1" and "PC1" are the same seat.
fn first_spelling(edit spellings: Map<Text, Text>, name: Str) -> Text {
  spellings.get_or_insert(unicode.name_key(name), name)
}

// Whether the next word of a line that begins with these is its seat.
fn is_seat_next(words: [Str]) -> Bool {
  match words {
    [first, _] => Keyword.from_name(first.lower_ascii()) is some(:paid | :timer)
    [first, _, _] => Keyword.from_name(first.lower_ascii()) is some(:owed)
    else => false
  }
}

// A comment starts at a #, unless that's part of a word or a seat such as #3.
fn words_before_comment(line: Str) -> List<Str> {
  var words = List<Str>()
  for word in line.words() {
    is_numbered_seat = is_seat_next(words) and word.get(1) is some(second) and second.is_digit()
    if word.starts_with("#") and not is_numbered_seat { break }
    words.push(word)
  }

  words
}

// Whether each line is blank, a comment or an owed line. A bare CR ends a line here, or a whole day
// that was saved with those could pass for one comment.
pub fn is_carry_file(contents: [u8]) -> Bool {
  contents.utf8_lossy().replace("\r", "\n").lines().all(line => {
    first = words_before_comment(line).first() else return true
    Keyword.from_name(first.lower_ascii()) is some(:owed)
  })
}

fn Parser.find_offer(self, name: Str) -> Size? {
  key = unicode.name_key(name)
  @book.offers.find_where(offer => unicode.name_key(offer.name) == key)
}

fn Parser.add_offer(edit self, name: Str, price_word: Str, kind: Kind, hours_word: Str?) {
  price = fields.amount(price_word)
  hours = if hours_word is some(word) { some(fields.hours(word)) } else { none }
  if @find_offer(name) is not none { fail bad_line("the price list already has '{name}'") }
  if kind is :package(length) {
    if length > price.units * 60 { fail bad_line("that's less than 0.01 an hour") }
    if hours is some(limit) and length > limit.size() {
      fail bad_line("the package is longer than its hours")
    }
  }

  @book.offers.push(Offer { name, price, kind, hours })
}

// Adds a line that happened on `day`.
fn Parser.add_event(edit self, keyword: Keyword, words: [Str], day: time.Date, place: Place) {
  match (keyword, words) {
    (:shift, [range, _, ..]) => {
      span = fields.span(range, day)
      @shifts.push(Shift { span, attendant: words[1..].join(" ") })
      @bookings.push(Booking { resource: :till, span, place })
    }
    (:paid, [noted, seat_word, amount_word, ..]) if words.size <= 4 => {
      at = clock.on_date(day, fields.time_of_day(noted))
      amount = fields.amount(amount_word)
      if words.get(3) is some(name) { @named_offers.push((@book.payments.size, name, place)) }
      @book.payments.push(Payment { at, seat: first_spelling(edit @seats, seat_word), amount })
    }
    (:timer, [range, seat_word, ..]) => {
      span = fields.clear_span(range, day)
      seat = first_spelling(edit @seats, seat_word)
      name = words[2..].join(" ")
      customer = if name.is_empty() { none } else { some(first_spelling(edit @customers, name)) }
      @book.sessions.push(Session { span, seat, customer })
      @bookings.push(Booking { resource: :seat(seat), span, place })
    }
    (:outage, [range]) => {
      span = fields.clear_span(range, day)
      @outages.push(span)
      @bookings.push(Booking { resource: :power, span, place })
    }
    else => fail bad_line("expected: {keyword.form}")
  }
}

fn Parser.add_owed(edit self, words: [Str], place: Place) {
  [day, noted, seat, length, hours, _, ..] =
    words else fail bad_line("expected: {Keyword.owed.form}")
  at = clock.on_date(fields.any_date(day), fields.time_of_day(noted))
  minutes = fields.any_length(length)

  // The lines are added up later, so their total has to fit too.
  @minutes_brought = Size.of(i128(minutes) + @minutes_brought)
    else fail bad_line("that's more time than can be added up")
  @book.owed_lines.push(OwedLine {
    at,
    seat: first_spelling(edit @seats, seat),
    credit: Credit { minutes, hours: fields.hours_or_any(hours) },
    customer: first_spelling(edit @customers, words[5..].join(" ")),
  })

  @owed_places.push(place)
}

fn Parser.add_line(edit self, line: Str, place: Place) {
  all_words = words_before_comment(line)
  first = all_words.first() else return
  keyword = Keyword.from_name(first.lower_ascii())
    else fail bad_line("'{first}' isn't one of {Keyword.all.map(each => each.name).join(", ")}")
  words = all_words[1..]
  if keyword is :date { @today = :unreadable }

  match (keyword, words) {
    (:hourly, [name, price, ..]) if words.size <= 3 => {
      @add_offer(name, price, :hourly, words.get(2))
    }
    (:package, [name, price, length, ..]) if words.size <= 4 => {
      @add_offer(name, price, :package(fields.length(length)), words.get(3))
    }
    (:date, [word]) => @today = :known(fields.date(word))
    (:owed, _) => @add_owed(words, place)
    (:keep, [word]) => {
      if @book.keep is not none { fail bad_line("there's already a keep line") }
      @book.keep = fields.days(word)
    }
    (:hourly | :package | :date | :keep, _) => fail bad_line("expected: {keyword.form}")
    (:shift | :paid | :timer | :outage, _) => match @today {
      :known(day) => @add_event(keyword, words, day, place)
      :unreadable => {}
      :unset => {
        @today = :unreadable
        fail bad_line("a line such as 'date 2027-01-08' has to come before this one")
      }
    }
  }
}

fn Parser.look_up_named_offers(edit self) {
  for (payment, name, place) in copy @named_offers {
    offer = @find_offer(name)
    if offer is none { @mistakes.push((place, "the price list has no '{name}'")) }
    @book.payments[payment].offer = offer
  }
}

fn Parser.find_overlaps(edit self, sources: [Source]) {
  var latest = Map<Resource, Booking>()
  for booking in @bookings.sorted_by(each => each.span.from) {
    if latest.get(booking.resource) is some(other) and other.span.overlaps(booking.span) {
      what = match booking.resource {
        :till => "shift"
        :power => "outage"
        :seat(seat) => "timer for {seat}"
      }

      @mistakes.push((booking.place, "this overlaps the {what} at {other.place.text(sources)}"))
      if other.span.until >= booking.span.until { continue }
    }

    latest[booking.resource] = booking
  }
}

// An owed line sums up earlier files, so it can't be read with them, or with another such summary.
fn Parser.find_time_brought_twice(edit self, sources: [Source]) {
  first = @owed_places.first() else return
  var timer_ends = Map<(Resource, Int), Place>()
  for booking in @bookings {
    timer_ends[(booking.resource, booking.span.until)] = booking.place
  }

  for i, line in @book.owed_lines {
    place = @owed_places[i]
    reason = if timer_ends.get((:seat(line.seat), line.at)) is some(timer) {
      "the timer at {timer.text(sources)} ends then"
    } else if place.file != first.file {
      "{sources[first.file].name} has owed lines too"
    } else {
      continue
    }

    @mistakes.push((place, "this time may be counted twice, since {reason}"))
  }
}

fn Place.text(self, sources: [Source]) -> Text { "{sources[@file].name}:{@line}" }

pub fn read_book(sources: [Source]) -> Book {
  var parser = Parser {}
  for file, source in sources {
    parser.today = :unset
    for index, line in source.text.trim_prefix("\u{feff}").lines() {
      place = Place { file, line: index + 1 }
      parser.add_line(line, place) catch BadLine { message } {
        parser.mistakes.push((place, message))
      }
    }
  }

  parser.look_up_named_offers()
  parser.find_overlaps(sources)
  parser.find_time_brought_twice(sources)
  if not parser.mistakes.is_empty() {
    parser.mistakes.sort_by(((place, _)) => (place.file, place.line))
    fail Mistakes {
      messages: parser.mistakes.map(((place, message)) => "{place.text(sources)}: {message}"),
    }
  }

  var typed = take parser.book
  if typed.offers.is_empty() {
    fail Mistakes { messages: ["there's no price list: add a line such as 'hourly Regular 20'"] }
  }

  // Every field is in the key, so that the order of the lines makes no difference.
  typed.payments.sort_by(each => (each.at, each.seat[..], each.amount.units, each.offer else -1))
  typed.sessions.sort_by(session => (session.span.from, session.seat[..]))
  typed.shifts = parser.shifts.sorted_by(shift => shift.span.from)
  typed.outages = parser.outages.sorted_by(outage => outage.from)

  // One customer's rows stay in the order that they were carried in, which changes no figure.
  typed.owed_lines.sort_by(line => (line.at, line.seat[..]))
  typed
}

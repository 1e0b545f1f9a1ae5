import ./clock { time_text }
import ./evidence { Evidence }
import ./helpers { book_of, evidence_of, usual_gap }
import ./typing { Sum, range_text }

type Halves = Int where 1 <= it <= 6
type Overrun = Int where -4 <= it <= 4
type Lead = Int where 0 <= it <= 7
type Hour = Int where 0 <= it <= 6

fn adds_up(evidence: Evidence, timers: [Size]) -> Bool { evidence.settle(timers).is_match() }

// Tries every way to split the timers.
fn adds_up_apart(evidence: Evidence, timers: [Size]) -> Bool {
  for at in 1..timers.size {
    if adds_up(evidence, timers[..at])
        and (adds_up(evidence, timers[at..]) or adds_up_apart(evidence, timers[at..])) {
      return true
    }
  }

  false
}

test "each run is the longest that adds up together and not apart, unless all can be square" (
  series: [(Halves, Overrun?, Sum?, Bool, Lead); 5],
  hour: Hour,
) {
  var lines = "hourly Happy 10 3:00-8:00", now = hour * 60
  for (halves, overrun, paid, is_happy, lead) in series {
    until = now + halves * 30 + (overrun else 0)
    lines.add("; timer {range_text(now, until)} A")
    lines.add("; outage {range_text(until + lead, until + 10)}")
    if paid is some(sum) {
      sold = if sum is :half and is_happy { "10 Happy" } else { sum.text() }
      lines.add("; paid {time_text(now)} A {sold}")
    }

    now = until + 10
  }

  book = book_of(lines)
  evidence = evidence_of(book)
  timers = List.filled_by(5, at => Size(at))
  runs = split_into_runs(Lineup(evidence, usual_gap), timers)
  expect runs.flat_map(run => copy run) == timers
  for i, run in runs {
    if runs[i..].all(later => evidence.settle(later).mismatch() == 0) { return }
    rest = timers[run[0]..]
    expect evidence.settle(rest).mismatch() > 0
    var longest = 1
    for size in 2..=rest.size {
      if adds_up(evidence, rest[..size]) and not adds_up_apart(evidence, rest[..size]) {
        longest = size
      }
    }

    expect run.size == longest
  }
}

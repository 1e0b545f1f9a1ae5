// Generates a named customer's comings and goings, and checks which payments are read together.
import ./drawn { Length, Near, Rough, Upto5, Wait }
import ./helpers { as_read, book_of, evidence_of, only_visit, visits_in }
import ./typing {
  Seat, Sum, closing, date_line, outage_line, paid_line, range_text, start_time, timer_line,
}
import ./visit { Visit }

type Away = Int where 1 <= it <= 20 * 60
type Units = Int where 1 <= it <= 8
type Overrun = Int where -6 <= it <= 6

// One of Jun's timers. It runs for about a whole number of hours or half hours, as prices do.
type Turn {
  seat: Seat,
  wait: Wait,
  units: Units,
  is_halved: Bool,
  overrun: Overrun,
  paid: (Rough, Sum)?,
}

// Returns the entries, and when the last timer ends. Turns on different seats run side by side.
fn turn_entries(turns: [Turn], start: Int) -> (List<Text>, Int) {
  var entries = List<Text>(), free_at = [start; 3]
  for i, turn in turns {
    from = free_at[Int(turn.seat)] + if i == 0 { 0 } else { turn.wait }
    until = from + turn.units * (if turn.is_halved { 30 } else { 60 }) + turn.overrun
    free_at[Int(turn.seat)] = until
    entries.push(timer_line(from, until, turn.seat, is_named: true))
    if turn.paid is some((rough, sum)) {
      entries.push(paid_line(from + rough, turn.seat, sum.text()))
    }
  }

  (entries, free_at.max() else start)
}

// Returns how the payments are read if the files have just these sessions, and their payments.
fn read_alone(book: Book, sessions: [Size]) -> List<Text> {
  placed = evidence_of(book).placing.sessions
  payments = sessions.flat_map(session => copy placed[session].payments).sorted()
  alone = Book {
    ..book,
    sessions: sessions.map(session => book.sessions[session]),
    payments: payments.map(payment => book.payments[payment]),
  }

  as_read(alone, visits_in(alone)[0].purchases)
}

// Jun comes three times. Each time ends in a power cut or just before one, and they're then away
// for longer than the gap: by a few minutes, or by up to a day.
test "what a customer bought on one side of a break doesn't depend on the other side" (
  comings: [(Turn, Turn?, Upto5, Length, Near, Away?); 3],
  is_evening: Bool,
) {
  var entries = List<Text>(), sides = List<List<Size>>(), now = start_time(is_evening) + 60
  for (first, second, early, length, over_gap, away) in comings {
    var turns: List<Turn> = [first]
    if second is some(turn) { turns.push(turn) }
    (lines, end) = turn_entries(turns, now)
    entries.append(lines)
    entries.push(outage_line(end + early, length))
    earlier = sides.sum(side => side.size)
    sides.push(List.filled_by(turns.size, i => Size(earlier + i)))
    now = end + length + 10 + (away else over_gap)
  }

  book = book_of(entries.join("; "))
  found = only_visit(book)
  expect as_read(book, found.purchases).sorted()
    == sides.flat_map(side => read_alone(book, side)).sorted()
}

fn night_minutes(found: Visit) -> Int {
  parts = found.purchases.flat_map(purchase => copy purchase.reading.parts)
  parts.sum(part => if part.credit.hours is none { 0 } else { part.credit.minutes })
}

// Jun isn't cut off, or is back within the gap, or has a friend whose timer outlasts the cut.
type Pause = before_cut(Near, Away) | within_gap(Upto5, Upto5) | friend_stays(Away)

test "a pause that's no break leaves the payments to be read together, unless a sitting adds up" (
  before: Turn,
  pause: Pause,
  length: Length,
  after: Turn,
  is_evening: Bool,
) {
  start = start_time(is_evening) + 60
  (first, end) = turn_entries([before], start)
  (early, away) = match pause {
    :before_cut(near, wait) => (5 + near, wait)
    :within_gap(lead, late) => (lead, 10 - lead - late)
    :friend_stays(wait) => (0, wait)
  }

  var entries = first + turn_entries([after], end + early + length + away).0
  entries.push(outage_line(end + early, length))
  if pause is :friend_stays(_) {
    entries.push("{date_line(start)}; timer {range_text(start, end + length + 1)} d Jun")
  }

  book = book_of(entries.join("; "))
  found = only_visit(book)
  evidence = evidence_of(book)
  together = evidence.settle(found.sessions)
  absence = if pause is :friend_stays(_) { away - 1 } else { early + away }
  if absence <= 10 {
    expect found == together
    return
  }

  last = found.sessions.size - 1
  (one, two) = (evidence.settle(found.sessions[..last]), evidence.settle([last]))
  adds_up = two.mismatch() <= 5 or (one.mismatch() <= 5 and two.unpaid_minutes() <= 5)

  // Even so, the cut mustn't shorten a package, and the same night isn't sold twice.
  is_shortened = absence <= 15 and together.lengthens_package(two)
  is_sold_twice = night_minutes(one) > 0
    and 0 < night_minutes(two) < 480
    and (not is_evening or (last == 1 and end + early + length + away < closing))
  if adds_up and not is_shortened and not is_sold_twice {
    expect as_read(book, found.purchases).sorted()
      == as_read(book, one.purchases + two.purchases).sorted()
  } else {
    expect found == together
  }
}

// Generates crowded, untidy days, and checks the rules on all that's made of them.
import ./book { Book }
import ./drawn { Coins, FewCoins, Length, Near, Offset, Rough, Upto3h, Upto5, Wait }
import ./helpers { as_read, book_of, evidence_of, minutes_bought, only_visit, visits_in }
import ./printed { minutes_listed, minutes_of, printed_visits, report_of, rows_of }
import ./typing {
  Seat, Sum, closing, date_line, opening, outage_line, paid_line, range_text, start_time,
  timer_line,
}
import ./visit { Visit }

// A timer starts `wait` minutes after the last one on its seat, and is paid for at an offset.
type Timer { seat: Seat, wait: Wait, length: Length, paid: (Offset, Sum)?, is_jun: Bool }
type Day { timers: List<Timer>, cuts: List<(Length, Length)> }

// Returns the start and the end of each timer, in minutes since the first midnight.
fn Day.spans(self, start: Int) -> List<(Int, Int)> {
  var spans = List<(Int, Int)>(), free_at = [start; 3]
  for timer in @timers.first_items(40) {
    from = free_at[Int(timer.seat)] + timer.wait
    free_at[Int(timer.seat)] = from + timer.length
    spans.push((from, from + timer.length))
  }

  spans
}

fn Day.outages(self, start: Int) -> List<(Int, Int)> {
  var outages = List<(Int, Int)>(), power_back = start
  for (wait, length) in @cuts.first_items(5) {
    outages.push((power_back + wait, power_back + wait + length))
    power_back += wait + length
  }

  outages
}

// Each entry has its own date, so that they can go in any order.
fn Day.entries(self, start: Int) -> List<Text> {
  var entries = List<Text>()
  for i, (from, until) in @spans(start) {
    timer = @timers[i]
    entries.push(timer_line(from, until, timer.seat, timer.is_jun))
    if timer.paid is some((offset, sum)) {
      entries.push(paid_line(from + offset, timer.seat, sum.text()))
    }
  }

  for (from, until) in @outages(start) { entries.push(outage_line(from, until - from)) }
  entries
}

test "each payment and each session is in exactly one visit" (day: Day, is_evening: Bool) {
  book = book_of(day.entries(start_time(is_evening)).join("; "))
  visits = visits_in(book)
  payments = visits.flat_map(found => found.purchases.map(purchase => purchase.payment))
  expect payments.sorted() == List.filled_by(book.payments.size, at => at)
  sessions = visits.flat_map(found => copy found.sessions)
  expect sessions.sorted() == List.filled_by(book.sessions.size, at => at)
}

test "time spent is the powered time that isn't unpaid, and night time is spent at night" (
  day: Day,
  is_evening: Bool,
) {
  book = book_of(day.entries(start_time(is_evening)).join("; "))
  for found in visits_in(book) {
    var covered = 0, covered_at_night = 0, unpaid = 0
    for session in found.sessions {
      span = book.sessions[session].span
      for at in span.from..span.until {
        if book.outages.any(cut => cut.from <= at < cut.until) { continue }
        if found.unpaid.any(
          use => use.session == session and use.span.from <= at < use.span.until
        ) {
          unpaid += 1
          continue
        }

        covered += 1
        if at % 1440 >= 22 * 60 or at % 1440 < 6 * 60 { covered_at_night += 1 }
      }
    }

    var spent = 0, night_spent = 0
    for purchase in found.purchases {
      for i, part in purchase.reading.parts {
        spent += part.credit.minutes - purchase.left[i]
        if book.offers[part.offer].name == "Night" {
          night_spent += part.credit.minutes - purchase.left[i]
        }
      }
    }

    expect spent == covered and unpaid == found.unpaid_minutes()
    expect night_spent <= covered_at_night
    expect found.owed_by_hours().values().sum() == found.owed_minutes()
    expect unpaid == 0 or not found.owed_by_hours().has(none)
  }
}

test "the order of the lines doesn't change the report" (day: Day, is_evening: Bool) {
  entries = day.entries(start_time(is_evening))
  expect report_of(entries) == report_of(entries.reversed())
}

test "the report's total is the notebook's" (day: Day) {
  amounts = day.timers.first_items(40).filter_map(timer => timer.paid?.1.amount)
  entries = day.entries(start_time(true)) + ["date 2027-01-08; shift 21:30-23:00 Ana"]
  text = report_of(entries)
  total = text.lines().last() else panic("there's a report")
  expect total.words().list()[..3].join(" ") == "Total {amounts.size} {amounts.sum()}.00"
}

test "the printed minutes add up, and are the same in every table" (day: Day, is_evening: Bool) {
  start = start_time(is_evening)
  text = report_of(day.entries(start))
  visits = printed_visits(text)
  for i, found in visits {
    expect found.bought - found.owed == found.used - found.unpaid
    expect minutes_listed(text, "UNPAID USE", "{i + 1}") == found.unpaid
    expect minutes_listed(text, "TIME STILL OWED", "{i + 1}") == found.owed
  }

  expect minutes_listed(text, "UNPAID USE", "Total") == visits.sum(found => found.unpaid)
  expect minutes_listed(text, "CASH EXPECTED", "Total") == visits.sum(found => found.unpaid)
  expect minutes_listed(text, "TIME STILL OWED", "Total") == visits.sum(found => found.owed)

  var powered = 0
  outages = day.outages(start)
  for (from, until) in day.spans(start) {
    for at in from..until {
      if not outages.any(cut => cut.0 <= at < cut.1) { powered += 1 }
    }
  }

  expect visits.sum(found => found.used) == powered
}

// Returns who a minute is put down to, if Ana is on until 22:00 and Ben after that.
fn attendant_at(at: Int, first: Int, last: Int) -> Str {
  if at < first or at > last { "shift" } else if at < 22 * 60 { "Ana" } else { "Ben" }
}

test "each shift's printed row has its own cash and unpaid use" (day: Day) {
  start = start_time(true)
  shifts: List<Text> = ["date 2027-01-08; shift 21:20-22:00 Ana; shift 22:00-22:30 Ben"]
  text = report_of(day.entries(start) + shifts)
  book = book_of((day.entries(start) + shifts).join("; "))
  midnight = book.shifts[1].span.from - 22 * 60

  // The last of these is how "Outside any shift" ends. Only a payment is allowed the slack.
  for name in ["Ana", "Ben", "shift"] {
    var count = 0, cash = 0, unpaid = 0
    for i, (from, _) in day.spans(start) {
      if day.timers[i].paid is some((offset, sum))
          and attendant_at(from + offset, 21 * 60 + 5, 22 * 60 + 45) == name {
        count += 1
        cash += sum.amount
      }
    }

    for use in visits_in(book).flat_map(found => copy found.unpaid) {
      for at in use.span.from..use.span.until {
        if attendant_at(at - midnight, 21 * 60 + 20, 22 * 60 + 29) == name { unpaid += 1 }
      }
    }

    if rows_of(text, "CASH EXPECTED").first_where(row => row[2] == name) is some(row) {
      expect (row[3], row[4], minutes_of(row[5])) == ("{count}", "{cash}.00", unpaid)
    } else {
      expect name == "shift" and count == 0 and unpaid == 0
    }
  }
}

type Interruption = Int where 1 <= it <= 179

test "a customer who uses just what they bought is square, whatever interrupts them" (
  stop: Interruption,
  cut: Length?,
  wait: Wait,
  seat: Seat,
) {
  back = 540 + stop + (cut else 0) + min(wait, 10)
  var lines = "paid 9:00 a 50 Promo; timer {range_text(540, 540 + stop)} a"
  lines.add("; timer {range_text(back, back + 180 - stop)} {seat.name}")
  if cut is some(length) { lines.add("; {outage_line(540 + stop, length)}") }

  // Five minutes or less aren't taken as a sign of a move.
  expected = if seat is not :a and 180 - stop <= 5 { [180 - stop, 180 - stop][..] } else { [0][..] }
  expect visits_in(book_of(lines)).map(found => found.mismatch()) == expected
}

// Something that's sold by day, whose price the notebook may or may not name.
data Sold { coins: Coins, is_promo: Bool, is_price_named: Bool }

fn Sold.minutes(self) -> Int {
  if @is_promo { 180 } else { 3 * @coins }
}

fn Sold.text(self) -> Text {
  (amount, price) = if @is_promo { (50, "Promo") } else { (@coins, "Regular") }
  "{amount} {if @is_price_named { price } else { "" }}"
}

type Percent = Int where 0 <= it <= 100

// Jun pays up to three times, at any point from arriving to leaving, and uses just what that buys.
// Up to four power cuts stop the timer, which is restarted within the gap. Meanwhile, someone who's
// cut off at the next seat leaves time that could be taken for Jun's.
test "a customer who keeps their seat through power cuts, and uses just what they buy, is square" (
  first: (Sold, Percent),
  top_ups: [(Sold, Percent)?; 2],
  cuts: [(Percent, Length, Upto5, Upto5)?; 4],
  neighbor: Coins?,
) {
  sales = top_ups.filter_map(sale => sale) + [first]
  total = sales.sum(sale => sale.0.minutes())
  var entries = List<Text>(), clock_times = List<Int>(), now = 7 * 60
  for (share, length, early, late) in cuts.filter_map(cut => cut).sorted_by(cut => cut.0) {
    // The last timer isn't to be cut off, so it ends after the power is back.
    used = min(total * share / 100, total - 1) - clock_times.size
    if used <= 0 { continue }
    if clock_times.is_empty() and neighbor is some(coins) {
      entries.push(paid_line(now, :b, "{used.ceil_div(3) + coins} Regular"))
      entries.push(timer_line(now, now + used, :b, is_named: false))
    }

    entries.push(timer_line(now, now + used, :a, is_named: false))
    entries.push(outage_line(now + used + early, length))
    for at in now..now + used { clock_times.push(at) }
    now += used + early + length + late
  }

  until = now + total - clock_times.size
  entries.push(timer_line(now, until, :a, is_named: false))
  for at in now..=until { clock_times.push(at) }
  for (sold, share) in sales {
    entries.push(paid_line(clock_times[total * share / 100], :a, sold.text()))
  }

  book = book_of(entries.join("; "))
  for found in visits_in(book) {
    if found.sessions.all(at => book.sessions[at].seat == "b") { continue }
    expect found.mismatch() == 0 and found.sessions.all(at => book.sessions[at].seat == "a")
  }
}

type Gap = Int where 5 <= it <= 120

// Jun pays for all of their timers at the first. Each may be shorter than the gap, and may be
// followed by a power cut. They take over a seat that has time left on it, or else they may move.
// With both, it could just as well be the last customer who moved.
test "a customer who has paid is followed through timers of any length, whatever the gap" (
  left_behind: Coins?,
  timers: [(FewCoins, Upto5, Length?); 4],
  moves_at: Upto5,
  gap: Gap,
) {
  var entries = List<Text>(), now = 9 * 60
  if left_behind is some(coins) {
    entries.push(paid_line(now - 60, :a, "{20 + coins} Regular"))
    entries.push(timer_line(now - 60, now, :a, is_named: false))
  }

  entries.push(paid_line(now, :a, "{timers.sum(timer => timer.0) + 2} Regular"))
  for i, (coins, wait, cut) in timers {
    // The last timer uses the two extra coins, since a move is only followed for over five minutes.
    until = now + 3 * coins + if i == 3 { 6 } else { 0 }
    has_moved = left_behind is none and i > moves_at
    entries.push(timer_line(now, until, if has_moved { :b } else { :a }, is_named: false))
    if cut is some(length) { entries.push(outage_line(until, length)) }
    now = until + (cut else 0) + wait
  }

  visits = visits_in(book_of(entries.join("; ")), gap)
  expect visits.last().map(found => (found.sessions.size, found.mismatch())) == (4, 0)
}

test "a span's powered minutes are those of the clock that stops for power cuts" (day: Day) {
  book = book_of(day.entries(start_time(true)).join("; "))
  for span in book.sessions.map(session => session.span) + book.outages {
    expect book.powered_minutes(span)
      == book.powered_time(span.until) - book.powered_time(span.from)
  }
}

type Away = Int where 1 <= it <= 20 * 60
type Units = Int where 1 <= it <= 8
type Overrun = Int where -6 <= it <= 6

// One of Jun's timers. It runs for about a whole number of hours or half hours, as prices do.
type Turn {
  seat: Seat,
  wait: Wait,
  units: Units,
  is_halved: Bool,
  overrun: Overrun,
  paid: (Rough, Sum)?,
}

// Returns the entries, and when the last timer ends. Turns on different seats run side by side.
fn turn_entries(turns: [Turn], start: Int) -> (List<Text>, Int) {
  var entries = List<Text>(), free_at = [start; 3]
  for i, turn in turns {
    from = free_at[Int(turn.seat)] + if i == 0 { 0 } else { turn.wait }
    until = from + turn.units * (if turn.is_halved { 30 } else { 60 }) + turn.overrun
    free_at[Int(turn.seat)] = until
    entries.push(timer_line(from, until, turn.seat, is_named: true))
    if turn.paid is some((rough, sum)) {
      entries.push(paid_line(from + rough, turn.seat, sum.text()))
    }
  }

  (entries, free_at.max() else start)
}

// Returns how the payments are read if the files have just these sessions, and their payments.
fn read_alone(book: Book, sessions: [Size]) -> List<Text> {
  placed = evidence_of(book).placing.sessions
  payments = sessions.flat_map(session => copy placed[session].payments).sorted()
  alone = Book {
    ..book,
    sessions: sessions.map(session => book.sessions[session]),
    payments: payments.map(payment => book.payments[payment]),
  }

  as_read(alone, visits_in(alone)[0].purchases)
}

// Jun comes three times. Each time ends in a power cut or just before one, and they're then away
// for longer than the gap: by a few minutes, or by up to a day.
test "what a customer bought on one side of a break doesn't depend on the other side" (
  comings: [(Turn, Turn?, Upto5, Length, Near, Away?); 3],
  is_evening: Bool,
) {
  var entries = List<Text>(), sides = List<List<Size>>(), now = start_time(is_evening) + 60
  for (first, second, early, length, over_gap, away) in comings {
    var turns: List<Turn> = [first]
    if second is some(turn) { turns.push(turn) }
    (lines, end) = turn_entries(turns, now)
    entries.append(lines)
    entries.push(outage_line(end + early, length))
    earlier = sides.sum(side => side.size)
    sides.push(List.filled_by(turns.size, i => Size(earlier + i)))
    now = end + length + 10 + (away else over_gap)
  }

  book = book_of(entries.join("; "))
  found = only_visit(book)
  expect as_read(book, found.purchases).sorted()
    == sides.flat_map(side => read_alone(book, side)).sorted()
}

fn night_minutes(found: Visit) -> Int {
  parts = found.purchases.flat_map(purchase => copy purchase.reading.parts)
  parts.sum(part => if part.credit.hours is none { 0 } else { part.credit.minutes })
}

// Jun isn't cut off, or is back within the gap, or has a friend whose timer outlasts the cut.
type Pause = before_cut(Near, Away) | within_gap(Upto5, Upto5) | friend_stays(Away)

test "a pause that's no break leaves the payments to be read together, unless a sitting adds up" (
  before: Turn,
  pause: Pause,
  length: Length,
  after: Turn,
  is_evening: Bool,
) {
  start = start_time(is_evening) + 60
  (first, end) = turn_entries([before], start)
  (early, away) = match pause {
    :before_cut(near, wait) => (5 + near, wait)
    :within_gap(lead, late) => (lead, 10 - lead - late)
    :friend_stays(wait) => (0, wait)
  }

  var entries = first + turn_entries([after], end + early + length + away).0
  entries.push(outage_line(end + early, length))
  if pause is :friend_stays(_) {
    entries.push("{date_line(start)}; timer {range_text(start, end + length + 1)} d Jun")
  }

  book = book_of(entries.join("; "))
  found = only_visit(book)
  evidence = evidence_of(book)
  together = evidence.settle(found.sessions)
  absence = if pause is :friend_stays(_) { away - 1 } else { early + away }
  if absence <= 10 {
    expect found == together
    return
  }

  last = found.sessions.size - 1
  (one, two) = (evidence.settle(found.sessions[..last]), evidence.settle([last]))
  adds_up = two.mismatch() <= 5 or (one.mismatch() <= 5 and two.unpaid_minutes() <= 5)

  // Even so, the cut mustn't shorten a package, and the same night isn't sold twice.
  is_shortened = absence <= 15 and together.lengthens_package(two)
  is_sold_twice = night_minutes(one) > 0
    and 0 < night_minutes(two) < 480
    and (not is_evening or (last == 1 and end + early + length + away < closing))
  if adds_up and not is_shortened and not is_sold_twice {
    expect as_read(book, found.purchases).sorted()
      == as_read(book, one.purchases + two.purchases).sorted()
  } else {
    expect found == together
  }
}

table Habit  | sum: Int | minutes: Int {
  hour       | 20       | 60
  by_rate    | 50       | 150
  promo      | 50       | 180
  half_night | 80       | 240
  mixed      | 80       | 270
}

type Days = Int where 1 <= it <= 23  // These all fall in January.

// Jun comes back day after day, with a few habits, and leaves within five minutes of running out.
test "a regular is owed no more than the minutes that they left, however many days are read" (
  habits: [(Habit, Upto5, Upto3h); 3],
  days: Days,
) {
  var entries = List<Text>(), bought = List<Int>(), left = 0
  for day in 0..days {
    (habit, early, ahead) = habits[day % 3]
    from = day * 1440 + opening - ahead
    entries.push(paid_line(from, :a, "{habit.sum}"))
    entries.push(timer_line(from, from + habit.minutes - early, :a, is_named: true))
    bought.push(habit.minutes)
    left += early
  }

  expect minutes_bought(entries) == bought
  found = only_visit(book_of(entries.join("; ")))
  expect (found.unpaid_minutes(), found.owed_minutes()) == (0, left)
}

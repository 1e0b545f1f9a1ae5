// Generates crowded, untidy days, and checks the rules on all that's made of them.
import ./book { Book }
import ./drawn {
  Coins, FewCoins, Lateness, Length, Near, Offset, Overdue, Rough, Upto3h, Upto5, Wait,
}
import ./helpers { as_read, book_of, evidence_of, only_visit, purchases_in, visits_in }
import ./printed { minutes_listed, minutes_of, printed_visits, report_of, rows_of }
import ./typing {
  Seat, Sum, closing, date_line, opening, outage_line, paid_line, range_text, start_time,
  timer_line,
}
import ./visit { Visit }

// A timer starts `wait` minutes after the last one on its seat, and is paid for at an offset.
type Timer { seat: Seat, wait: Wait, length: Length, paid: (Offset, Sum)?, is_jun: Bool }
type Day { timers: List<Timer>, cuts: List<(Length, Length)> }

// Returns the start and the end of each timer, in minutes since the first midnight.
fn Day.spans(self, start: Int) -> List<(Int, Int)> {
  var spans = List<(Int, Int)>(), free_at = [start; 3]
  for timer in @timers.first_items(40) {
    from = free_at[Int(timer.seat)] + timer.wait
    free_at[Int(timer.seat)] = from + timer.length
    spans.push((from, from + timer.length))
  }

  spans
}

fn Day.outages(self, start: Int) -> List<(Int, Int)> {
  var outages = List<(Int, Int)>(), power_back = start
  for (wait, length) in @cuts.first_items(5) {
    outages.push((power_back + wait, power_back + wait + length))
    power_back += wait + length
  }

  outages
}

// Each entry has its own date, so that they can go in any order.
fn Day.entries(self, start: Int) -> List<Text> {
  var entries = List<Text>()
  for i, (from, until) in @spans(start) {
    timer = @timers[i]
    entries.push(timer_line(from, until, timer.seat, timer.is_jun))
    if timer.paid is some((offset, sum)) {
      entries.push(paid_line(from + offset, timer.seat, sum.text()))
    }
  }

  for (from, until) in @outages(start) { entries.push(outage_line(from, until - from)) }
  entries
}

test "each payment and each session is in exactly one visit" (day: Day, is_evening: Bool) {
  book = book_of(day.entries(start_time(is_evening)).join("; "))
  visits = visits_in(book)
  payments = visits.flat_map(found => found.purchases.map(purchase => purchase.payment))
  expect payments.sorted() == List.filled_by(book.payments.size, at => at)
  sessions = visits.flat_map(found => copy found.sessions)
  expect sessions.sorted() == List.filled_by(book.sessions.size, at => at)
}

test "time spent is the powered time that isn't unpaid, and night time is spent at night" (
  day: Day,
  is_evening: Bool,
) {
  book = book_of(day.entries(start_time(is_evening)).join("; "))
  for found in visits_in(book) {
    var covered = 0, covered_at_night = 0, unpaid = 0
    for session in found.sessions {
      span = book.sessions[session].span
      for at in span.from..span.until {
        if book.outages.any(cut => cut.from <= at < cut.until) { continue }
        if found.unpaid.any(
          use => use.session == session and use.span.from <= at < use.span.until
        ) {
          unpaid += 1
          continue
        }

        covered += 1
        if at % 1440 >= 22 * 60 or at % 1440 < 6 * 60 { covered_at_night += 1 }
      }
    }

    var spent = 0, night_spent = 0
    for purchase in found.purchases {
      for i, part in purchase.reading.parts {
        spent += part.credit.minutes - purchase.left[i]
        if book.offers[part.offer].name == "Night" {
          night_spent += part.credit.minutes - purchase.left[i]
        }
      }
    }

    expect spent == covered and unpaid == found.unpaid_minutes()
    expect night_spent <= covered_at_night
    expect found.owed_by_hours().values().sum() == found.owed_minutes()
    expect unpaid == 0 or not found.owed_by_hours().has(none)
  }
}

test "the order of the lines doesn't change the report" (day: Day, is_evening: Bool) {
  entries = day.entries(start_time(is_evening))
  expect report_of(entries) == report_of(entries.reversed())
}

test "the report's total is the notebook's" (day: Day) {
  amounts = day.timers.first_items(40).filter_map(timer => timer.paid?.1.amount)
  entries = day.entries(start_time(true)) + ["date 2027-01-08; shift 21:30-23:00 Ana"]
  text = report_of(entries)
  total = text.lines().last() else panic("there's a report")
  expect total.words().list()[..3].join(" ") == "Total {amounts.size} {amounts.sum()}.00"
}

test "the printed minutes add up, and are the same in every table" (day: Day, is_evening: Bool) {
  start = start_time(is_evening)
  text = report_of(day.entries(start))
  visits = printed_visits(text)
  for i, found in visits {
    expect found.bought - found.owed == found.used - found.unpaid
    expect minutes_listed(text, "UNPAID USE", "{i + 1}") == found.unpaid
    expect minutes_listed(text, "TIME STILL OWED", "{i + 1}") == found.owed
  }

  expect minutes_listed(text, "UNPAID USE", "Total") == visits.sum(found => found.unpaid)
  expect minutes_listed(text, "CASH EXPECTED", "Total") == visits.sum(found => found.unpaid)
  expect minutes_listed(text, "TIME STILL OWED", "Total") == visits.sum(found => found.owed)

  var powered = 0
  outages = day.outages(start)
  for (from, until) in day.spans(start) {
    for at in from..until {
      if not outages.any(cut => cut.0 <= at < cut.1) { powered += 1 }
    }
  }

  expect visits.sum(found => found.used) == powered
}

// Returns who a minute is put down to, if Ana is on until 22:00 and Ben after that.
fn attendant_at(at: Int, first: Int, last: Int) -> Str {
  if at < first or at > last { "shift" } else if at < 22 * 60 { "Ana" } else { "Ben" }
}

test "each shift's printed row has its own cash and unpaid use" (day: Day) {
  start = start_time(true)
  shifts: List<Text> = ["date 2027-01-08; shift 21:20-22:00 Ana; shift 22:00-22:30 Ben"]
  text = report_of(day.entries(start) + shifts)
  book = book_of((day.entries(start) + shifts).join("; "))
  midnight = book.shifts[1].span.from - 22 * 60

  // The last of these is how "Outside any shift" ends. Only a payment is allowed the slack.
  for name in ["Ana", "Ben", "shift"] {
    var count = 0, cash = 0, unpaid = 0
    for i, (from, _) in day.spans(start) {
      if day.timers[i].paid is some((offset, sum))
          and attendant_at(from + offset, 21 * 60 + 5, 22 * 60 + 45) == name {
        count += 1
        cash += sum.amount
      }
    }

    for use in visits_in(book).flat_map(found => copy found.unpaid) {
      for at in use.span.from..use.span.until {
        if attendant_at(at - midnight, 21 * 60 + 20, 22 * 60 + 29) == name { unpaid += 1 }
      }
    }

    if rows_of(text, "CASH EXPECTED").first_where(row => row[2] == name) is some(row) {
      expect (row[3], row[4], minutes_of(row[5])) == ("{count}", "{cash}.00", unpaid)
    } else {
      expect name == "shift" and count == 0 and unpaid == 0
    }
  }
}

type Interruption = Int where 1 <= it <= 179

test "a customer who uses just what they bought is square, whatever interrupts them" (
  stop: Interruption,
  cut: Length?,
  wait: Wait,
  seat: Seat,
) {
  back = 540 + stop + (cut else 0) + min(wait, 10)
  var lines = "paid 9:00 a 50 Promo; timer {range_text(540, 540 + stop)} a"
  lines.add("; timer {range_text(back, back + 180 - stop)} {seat.name}")
  if cut is some(length) { lines.add("; {outage_line(540 + stop, length)}") }

  // Five minutes or less aren't taken as a sign of a move.
  expected = if seat is not :a and 180 - stop <= 5 { [180 - stop, 180 - stop][..] } else { [0][..] }
  expect visits_in(book_of(lines)).map(found => found.mismatch()) == expected
}

// Something that's sold by day, whose price the notebook may or may not name.
data Sold { coins: Coins, is_promo: Bool, is_price_named: Bool }

fn Sold.minutes(self) -> Int {
  if @is_promo { 180 } else { 3 * @coins }
}

fn Sold.text(self) -> Text {
  (amount, price) = if @is_promo { (50, "Promo") } else { (@coins, "Regular") }
  "{amount} {if @is_price_named { price } else { "" }}"
}

type Percent = Int where 0 <= it <= 100

// Jun pays up to three times, at any point from arriving to leaving, and uses just what that buys.
// Up to four power cuts stop the timer, which is restarted within the gap. Meanwhile, someone who's
// cut off at the next seat leaves time that could be taken for Jun's.
test "a customer who keeps their seat through power cuts, and uses just what they buy, is square" (
  first: (Sold, Percent),
  top_ups: [(Sold, Percent)?; 2],
  cuts: [(Percent, Length, Upto5, Upto5)?; 4],
  neighbor: Coins?,
) {
  sales = top_ups.filter_map(sale => sale) + [first]
  total = sales.sum(sale => sale.0.minutes())
  var entries = List<Text>(), clock_times = List<Int>(), now = 7 * 60
  for (share, length, early, late) in cuts.filter_map(cut => cut).sorted_by(cut => cut.0) {
    // The last timer isn't to be cut off, so it ends after the power is back.
    used = min(total * share / 100, total - 1) - clock_times.size
    if used <= 0 { continue }
    if clock_times.is_empty() and neighbor is some(coins) {
      entries.push(paid_line(now, :b, "{used.ceil_div(3) + coins} Regular"))
      entries.push(timer_line(now, now + used, :b, is_named: false))
    }

    entries.push(timer_line(now, now + used, :a, is_named: false))
    entries.push(outage_line(now + used + early, length))
    for at in now..now + used { clock_times.push(at) }
    now += used + early + length + late
  }

  until = now + total - clock_times.size
  entries.push(timer_line(now, until, :a, is_named: false))
  for at in now..=until { clock_times.push(at) }
  for (sold, share) in sales {
    entries.push(paid_line(clock_times[total * share / 100], :a, sold.text()))
  }

  book = book_of(entries.join("; "))
  for found in visits_in(book) {
    if found.sessions.all(at => book.sessions[at].seat == "b") { continue }
    expect found.mismatch() == 0 and found.sessions.all(at => book.sessions[at].seat == "a")
  }
}

type Gap = Int where 5 <= it <= 120

// Jun pays for all of their timers at the first. Each may be shorter than the gap, and may be
// followed by a power cut. They take over a seat that has time left on it, or else they may move.
// With both, it could just as well be the last customer who moved.
test "a customer who has paid is followed through timers of any length, whatever the gap" (
  left_behind: Coins?,
  timers: [(FewCoins, Upto5, Length?); 4],
  moves_at: Upto5,
  gap: Gap,
) {
  var entries = List<Text>(), now = 9 * 60
  if left_behind is some(coins) {
    entries.push(paid_line(now - 60, :a, "{20 + coins} Regular"))
    entries.push(timer_line(now - 60, now, :a, is_named: false))
  }

  entries.push(paid_line(now, :a, "{timers.sum(timer => timer.0) + 2} Regular"))
  for i, (coins, wait, cut) in timers {
    // The last timer uses the two extra coins, since a move is only followed for over five minutes.
    until = now + 3 * coins + if i == 3 { 6 } else { 0 }
    has_moved = left_behind is none and i > moves_at
    entries.push(timer_line(now, until, if has_moved { :b } else { :a }, is_named: false))
    if cut is some(length) { entries.push(outage_line(until, length)) }
    now = until + (cut else 0) + wait
  }

  visits = visits_in(book_of(entries.join("; ")), gap)
  expect visits.last().map(found => (found.sessions.size, found.mismatch())) == (4, 0)
}

// A timer runs on through a power cut, or else stops `early` and restarts `late`.
type Reaction = runs_on | restarts(early: Upto5, late: Upto5, seat: Seat)

// Returns the length of the last night package, and all the minutes that are unpaid and owed.
fn night_of(entries: [Text], gap: Int = 10) -> (Int, Int, Int) {
  visits = visits_in(book_of(entries.join("; ")), gap)
  purchases = visits.flat_map(found => copy found.purchases)
  parts = purchases.flat_map(purchase => copy purchase.reading.parts)
  night = parts.last_where(part => part.credit.hours is not none) else panic("Jun bought one")
  unpaid = visits.sum(found => found.unpaid_minutes())
  (night.credit.minutes, unpaid, visits.sum(found => found.owed_minutes()))
}

// Jun pays by the hour, then for the night as that runs out, and stays until the morning.
type Evening {
  coins: Coins,
  lateness: Lateness,
  rough: Rough,
  cuts: List<(Length, Length, Reaction)>,
}

fn Evening.begins(self) -> Int { opening + @lateness }

fn Evening.noted(self) -> Int { @begins() + max(@rough, -3 * @coins) }

// Returns the entries, and the minutes that the cuts took. With no name, Jun changes seats only
// once the night's payment is more than the slack ago, since before that it may be taken for a
// newcomer's. The power stays on for more than `steady` minutes at a time.
fn Evening.entries(self, is_named: Bool, steady: Int = 10) -> (List<Text>, Int) {
  var from = @begins() - 3 * @coins, power_back = from, seat = Seat.a, lost = 0
  var entries: List<Text> = [paid_line(from, :a, "{@coins} Regular")]
  var paid_at = Seat.a
  for (wait, length, reaction) in @cuts {
    cut = power_back + steady + wait
    if cut + length + 5 >= closing { break }
    entries.push(outage_line(cut, length))
    power_back = cut + length
    lost += length
    if reaction is :restarts(early, late, next_seat) {
      entries.push(timer_line(from, cut - early, seat, is_named))
      from = power_back + late
      if is_named or cut > @noted() + 15 { seat = next_seat }
      lost += early + late
      if from <= @begins() + @rough { paid_at = seat }
    }
  }

  entries.push(timer_line(from, closing, seat, is_named))
  entries.push(paid_line(@noted(), paid_at, "80 Night"))
  (entries, lost)
}

test "power cuts leave a night package its length, and what they took is owed" (evening: Evening) {
  (entries, lost) = evening.entries(is_named: true)
  expect visits_in(book_of(entries.join("; "))).size == 1
  expect night_of(entries) == (closing - evening.begins(), 0, lost)
}

// With no name, Jun may be taken for a newcomer if that gives at least as much of the night. The
// package then begins at most the slack before it was noted. Jun has still paid for every minute.
fn expect_whole_night(evening: Evening, steady: Int = 10) {
  (entries, lost) = evening.entries(is_named: false, steady: steady)
  (night, unpaid, owed) = night_of(entries)
  gained = night - (closing - evening.begins())
  expect gained >= 0 and unpaid == 0 and owed == lost + gained

  book = book_of(entries.join("; "))
  visits = visits_in(book)
  if visits.size == 1 {
    expect gained == 0
    return
  }

  noted = book.payments.last_where(payment => payment.amount == 80) else panic("Jun paid 80")
  midnight = noted.at - evening.noted()
  expect book.powered_time(noted.at) - book.powered_time(midnight + closing - night) <= 15
}

test "with no name, power cuts never shorten a night package" (evening: Evening) {
  expect_whole_night(evening)
}

test "quick, short cuts just as the hourly time runs out don't shorten a night package" (
  coins: FewCoins,
  lateness: Lateness,
  rough: Rough,
  cuts: [(Near, Near, Upto5, Upto5); 3],
) {
  var evening = Evening { coins, lateness, rough, cuts: [] }
  for (wait, length, early, late) in cuts {
    evening.cuts.push((wait, length, :restarts(early, late, :a)))
  }

  expect_whole_night(evening)
}

test "power that comes back for only a few minutes doesn't shorten a night package" (
  coins: FewCoins,
  lateness: Lateness,
  rough: Rough,
  cuts: [(Near, Length); 4],
) {
  var evening = Evening { coins, lateness, rough, cuts: [] }
  for (wait, length) in cuts { evening.cuts.push((wait, length, :restarts(0, 0, :a))) }
  expect_whole_night(evening, steady: 0)
}

// Jun has been into the night for more than five minutes when a cut first stops the timer, and pays
// for it at any time until the morning.
test "power cuts don't shorten a night package that's in use, however late it's paid for" (
  coins: Coins?,
  lateness: Lateness,
  overdue: Overdue,
  cuts: [(Length, Length, Upto5, Upto5); 3],
  is_named: Bool,
) {
  begins = opening + lateness
  var entries: List<Text> = [paid_line(min(begins + overdue, closing), :a, "80 Night")]
  var from = begins - 3 * (coins else 0), power_back = begins, lost = 0
  if coins is some(count) { entries.push(paid_line(from, :a, "{count} Regular")) }
  for (wait, length, early, late) in cuts {
    cut = power_back + 10 + wait
    if cut + length + 5 >= closing { break }
    entries.push(outage_line(cut, length))
    entries.push(timer_line(from, cut - early, :a, is_named))
    power_back = cut + length
    from = power_back + late
    lost += early + length + late
  }

  entries.push(timer_line(from, closing, :a, is_named))
  expect night_of(entries) == (closing - begins, 0, lost)
}

type Left = Int where 16 <= it <= 59
type LongCut = Int where 1 <= it <= 181

// Jun comes back from the cut to more than the slack of hourly time, and pays once that's used up.
test "a long cut doesn't shorten a night package that's bought as the hourly time runs out" (
  lateness: Lateness,
  left: Left,
  length: LongCut,
  overdue: Overdue,
  is_named: Bool,
) {
  begins = opening + lateness
  back = begins - left + length
  entries: List<Text> = [
    paid_line(begins - 60, :a, "20 Regular"),
    timer_line(begins - 60, begins - left, :a, is_named),
    outage_line(begins - left, length),
    timer_line(back, closing, :a, is_named),
    paid_line(min(back + left + overdue, closing), :a, "80 Night"),
  ]

  expect night_of(entries) == (closing - begins, 0, length)
}

// Jun uses all of the hourly time, which the cuts make last longer, and then buys the night. It has
// a timer of its own, which with a name may be on another seat.
test "power cuts that were made up for don't shorten a night package on a new timer" (
  lateness: Lateness,
  cuts: [(Near, Length, Reaction)?; 2],
  pause: Upto5,
  rough: Rough,
  named_seat: Seat?,
) {
  is_named = named_seat is not none
  due = opening + lateness
  var from = due - 60, stopped = from, power_back = from, lost = 0
  var entries: List<Text> = [paid_line(from, :a, "20 Regular")]
  for (wait, length, reaction) in cuts.filter_map(cut => cut) {
    cut = power_back + 10 + wait
    entries.push(outage_line(cut, length))
    power_back = cut + length
    lost += length
    if reaction is :restarts(early, late, _) {
      stopped = cut - early
      entries.push(timer_line(from, stopped, :a, is_named))
      from = power_back + late
      lost += early + late
    }
  }

  restarted = due + lost + pause
  noted = restarted + rough
  seat = named_seat else Seat.a
  entries.push(timer_line(from, due + lost, :a, is_named))
  entries.push(timer_line(restarted, closing, seat, is_named))
  entries.push(paid_line(noted, seat, "80 Night"))

  // A rough time may put the payment at the timer before. The night then began before the pause. It
  // began with that timer if it looks bought on coming back from a long cut, or as a newcomer's is
  // no shorter.
  book = book_of(entries.join("; "))
  placed = evidence_of(book).placing.sessions
  begins = if placed[placed.size - 1].has_opening {
    due + pause
  } else if due + 15 < noted <= from + 15 and stopped <= due + 5 {
    from
  } else if not is_named and visits_in(book).size > 1 {
    from.clamp(opening, due)
  } else {
    due
  }

  expect night_of(entries) == (closing - begins, 0, restarted - begins)
}

test "a power cut that delays the timer is owed, and the customer's own delay isn't" (
  lateness: Lateness,
  length: Length,
  delay: Wait,
  is_cut_first: Bool,
  is_named: Bool,
) {
  paid = opening + lateness
  entries: List<Text> = [
    paid_line(paid, :a, "80 Night"),
    outage_line(if is_cut_first { paid } else { paid + delay }, length),
    timer_line(paid + delay + length, closing, :a, is_named),
  ]

  expect night_of(entries) == (closing - paid - delay, 0, length)
}

test "a night package keeps its length if the power fails before it begins, and stays off" (
  coins: Coins,
  lateness: Lateness,
  rough: Rough,
  stop: Upto3h,
  is_named: Bool,
) {
  begins = opening + lateness
  from = begins - 3 * coins
  cut = min(from + 1 + stop, begins)
  entries: List<Text> = [
    paid_line(from, :a, "{coins} Regular"),
    paid_line(max(begins + rough, from), :a, "80 Night"),
    timer_line(from, cut, :a, is_named),
    outage_line(cut, closing - cut),
  ]

  expect night_of(entries) == (closing - begins, 0, closing - cut)
}

// The power is off from before one night ends until around the start of the next.
test "a package that's bought after a day-long power cut has at least the rest of that night" (
  coins: Coins,
  ahead: Upto3h,
  back: Offset,
  overdue: Upto3h,
  is_restarted: Bool,
  is_named: Bool,
) {
  cut = 6 * 60 - ahead
  power_back = opening + 3 * back
  noted = max(power_back, opening) + overdue
  var entries: List<Text> = [
    paid_line(cut - 10, :a, "{coins} Regular"),
    outage_line(cut, power_back - cut),
    paid_line(noted, :a, "80 Night"),
  ]

  until = min(noted + 60, cut + 23 * 60)
  if is_restarted {
    entries.push(timer_line(cut - 10, cut, :a, is_named))
    entries.push(timer_line(power_back, until, :a, is_named))
  } else {
    entries.push(timer_line(cut - 10, until, :a, is_named))
  }

  expect night_of(entries).0 >= closing - (noted + 15)
}

// Jun buys the night for two computers. One may start a little later, and either may stop early.
test "a night package that starts a computer is the rest of the night, whatever the other one does" (
  lateness: Lateness,
  computers: [(Wait, Rough, Upto3h); 2],
  cut: (Upto3h, Length)?,
) {
  var entries = List<Text>(), nights = List<Int>()
  for i, (wait, rough, early) in computers {
    from = opening + lateness + wait
    entries.push(paid_line(from + rough, Seat.all[i], "80 Night"))
    entries.push(timer_line(from, closing - early, Seat.all[i], is_named: true))
    nights.push(closing - from)
  }

  if cut is some((ahead, length)) { entries.push(outage_line(closing - ahead, length)) }
  purchases = purchases_in(book_of(entries.join("; ")))
  expect purchases.map(purchase => purchase.reading.minutes()).sorted() == nights.sorted()
}

// Returns each payment's readings, the chosen one or not, in the notebook's order.
fn prices_that_fit(entries: [Text]) -> List<List<Text>> {
  purchases = purchases_in(book_of(entries.join("; ")))
  purchases.sorted_by(purchase => purchase.payment).map(purchase => {
    (purchase.others + [purchase.reading]).map(reading => "{reading}").sorted()
  })
}

test "a power cut that lasts the night takes no price away from a payment before it" (
  coins: Coins,
  ahead: Upto3h,
  stop: Upto3h,
  sum: Sum,
  is_named: Bool,
) {
  from = opening - 3 * coins
  noted = max(opening - ahead, from + 1)
  cut = noted + stop
  paid: List<Text> = [paid_line(from, :a, "{coins} Regular"), paid_line(noted, :a, sum.text())]
  cut_off: List<Text> = [timer_line(from, cut, :a, is_named), outage_line(cut, closing - cut)]
  expect prices_that_fit(paid + cut_off)
    == prices_that_fit(paid + [timer_line(from, closing, :a, is_named)])
}

// Jun is cut off in the morning, may use some of what's owed at noon, and buys the night as the
// evening's hourly time runs out.
test "an earlier power cut never shortens a night package, and lengthens it only across a break" (
  taken: Length,
  made_up: Upto3h,
  coins: Coins,
  lateness: Lateness,
  is_named: Bool,
) {
  begins = opening + lateness
  used_at_noon = min(made_up, taken)
  var entries: List<Text> = [
    paid_line(7 * 60, :a, "40 Regular"),
    timer_line(7 * 60, 9 * 60 - taken, :a, is_named),
    outage_line(9 * 60 - taken, 120),
    paid_line(begins - 3 * coins, :a, "{coins} Regular"),
    paid_line(begins, :a, "80 Night"),
    timer_line(begins - 3 * coins, closing, :a, is_named),
  ]

  if used_at_noon > 0 {
    entries.push(timer_line(12 * 60, 12 * 60 + used_at_noon, :a, is_named))
  }

  // Only a name ties the timer at noon to the morning's credit.
  if not is_named {
    expect night_of(entries) == (closing - begins, used_at_noon, taken)
    return
  }

  // With a gap this long, there's no break.
  expect night_of(entries, gap: 24 * 60) == (closing - begins, 0, taken - used_at_noon)

  // Nor does the break matter, since the evening adds up by itself.
  expect night_of(entries) == (closing - begins, 0, taken - used_at_noon)

  // With a cut in the night it doesn't. Then, without the morning, its hourly time pays for noon
  // first and runs out sooner, unless noon was so short as to add up by itself.
  entries.push(outage_line(closing - 60, 10))
  sooner = if used_at_noon <= 5 { 0 } else { min(min(used_at_noon, 3 * coins), lateness) }
  expect night_of(entries) == (closing - begins + sooner, 0, taken - used_at_noon + sooner + 10)
}

test "a span's powered minutes are those of the clock that stops for power cuts" (day: Day) {
  book = book_of(day.entries(start_time(true)).join("; "))
  for span in book.sessions.map(session => session.span) + book.outages {
    expect book.powered_minutes(span)
      == book.powered_time(span.until) - book.powered_time(span.from)
  }
}

type Friends = Int where 1 <= it <= 4
type Packages = Int where 1 <= it <= 12
type Step = Int where 0 <= it <= 16

// A timer starts and stops close to the edges of the night or to its middle, or on the next night.
table Landmark | at: Int {
  dusk         | 21 * 60 + 52
  middle       | 26 * 60
  dawn         | 29 * 60 + 52
  next_night   | 46 * 60
}

// Tries every set of timers, and counts the minutes of the first night that they all ran for.
fn computers_in(timers: [(Int, Int)]) -> Int {
  var most = 1
  for set in 1..1 << timers.size {
    var members = List<(Int, Int)>(), together = 0
    for i, timer in timers {
      if ((set >> i) & 1) == 1 { members.push(timer) }
    }

    for at in opening..closing {
      if members.all(((from, until)) => from <= at < until) { together += 1 }
    }

    if together > 5 { most = max(most, members.size) }
  }

  most
}

// Jun pays for the night, in packages of three hours. They're dealt out like cards, for as long as
// the next computer has some of the night left.
test "a payment's packages are shared evenly among the computers that run side by side that night" (
  others: [(Landmark, Step, Landmark, Step); 3],
  lateness: Lateness,
  packages: Packages,
) {
  begins = opening + lateness
  var timers: List<(Int, Int)> = [(begins, begins + 20)]
  for (first, from, last, until) in others {
    if 0 < last.at + until - (first.at + from) < 1440 {
      timers.push((first.at + from, last.at + until))
    }
  }

  var lines = "package Owl 30 3h 22:00-06:00; {paid_line(begins, :a, "{30 * packages} Owl")}"
  for i, (from, until) in timers {
    seat = if i == 0 { "a" } else { "PC{i}" }
    lines.add("; {date_line(from)}; timer {range_text(from, until)} {seat} Jun")
  }

  var shares = List.filled(computers_in(timers), 0), dealt = 0
  while dealt < packages and shares[dealt % shares.size] < closing - begins {
    edit share = shares[dealt % shares.size]
    share = min(share + 180, closing - begins)
    dealt += 1
  }

  part = visits_in(book_of(lines))[0].purchases[0].reading.parts[0]
  expect (part.credit.minutes, part.cost.units) == (shares.sum(), 3000 * dealt)
}

test "friends who pay for the night together have no unpaid use, and are each owed a power cut" (
  friends: Friends,
  lateness: Lateness,
  overdue: Upto3h,
  cut: (Upto3h, Length)?,
) {
  begins = opening + lateness
  var entries: List<Text> = [paid_line(begins + overdue, :a, "{80 * friends} Night")]
  for seat in ["a", "b", "c", "d"][..friends] {
    entries.push("{date_line(begins)}; timer {range_text(begins, closing)} {seat} Jun")
  }

  if cut is some((wait, length)) { entries.push(outage_line(begins + wait, length)) }
  expect night_of(entries) == (friends * (closing - begins), 0, friends * (cut?.1 else 0))
}

// Returns the minutes that each payment bought, in the notebook's order.
fn minutes_bought(entries: [Text]) -> List<Int> {
  purchases = purchases_in(book_of(entries.join("; ")))
  purchases.sorted_by(purchase => purchase.payment).map(purchase => purchase.reading.minutes())
}

type Trio = Int where 1 <= it <= 3

// Up to three friends have the night, and one of them then pays for some of the group again, at any
// time until the morning. Alone, Jun needn't have a name.
test "nobody is sold hours that they already have, but gets the whole of the next night" (
  friends: Trio,
  paid_for: Trio,
  lateness: Lateness,
  ahead: Overdue,
  cut: (Upto3h, Length)?,
  is_named: Bool,
  is_price_named: Bool,
  comes_back: Bool,
) {
  begins = opening + lateness
  again = min(paid_for, friends)

  // Time that's owed for a cut can make another price add up by chance on the next night.
  price = if is_price_named or (comes_back and cut is not none) { "Night" } else { "" }
  var entries: List<Text> = [
    paid_line(begins, :a, "{80 * friends} Night"),
    paid_line(max(closing - 1 - ahead, begins + 1), :a, "{80 * again} {price}"),
  ]

  for i, seat in Seat.all[..friends] {
    has_name = is_named or friends > 1
    entries.push(timer_line(begins, closing, seat, has_name))
    if comes_back and i < again {
      entries.push(timer_line(opening + 1440, closing + 1440, seat, has_name))
    }
  }

  if cut is some((wait, length)) { entries.push(outage_line(begins + wait, length)) }
  expect minutes_bought(entries) == [friends * (closing - begins), again * 480]
}

test "a payment is for tonight while one of the friends' computers has no package" (
  lateness: Lateness,
  waits: [Length; 2],
  overdue: [Upto3h; 2],
) {
  var from = opening + lateness, nights: List<Int> = [closing - from]
  var entries: List<Text> = [paid_line(from, :a, "80 Night"), timer_line(from, closing, :a, true)]
  var noted = from
  for i, seat in Seat.all[1..] {
    from += waits[i]
    noted = min(max(noted + 1, from + overdue[i]), closing - 2 + i)
    entries.push(timer_line(from, closing, seat, is_named: true))
    entries.push(paid_line(noted, seat, "80 Night"))
    nights.push(closing - from)
  }

  expect minutes_bought(entries) == nights
}

// Jun leaves each morning having paid for the next visit, which may be some nights later.
test "a regular who always pays for the next night on the way out is never short" (
  nights: [(Trio, Upto3h); 4],
  lateness: Lateness,
) {
  var entries: List<Text> = [paid_line(opening + lateness, :a, "80 Night")], midnight = 0
  for i, (days_away, ahead) in nights {
    from = midnight + opening + if i == 0 { lateness } else { 0 }
    entries.push(timer_line(from, midnight + closing, :a, is_named: true))
    entries.push(paid_line(midnight + closing - ahead, :a, "80 Night"))
    midnight += days_away * 1440
  }

  expect minutes_bought(entries) == [480 - lateness, 480, 480, 480, 480]
  expect night_of(entries) == (480, 0, 480)
}

type Away = Int where 1 <= it <= 20 * 60
type Units = Int where 1 <= it <= 8
type Overrun = Int where -6 <= it <= 6

// One of Jun's timers. It runs for about a whole number of hours or half hours, as prices do.
type Turn {
  seat: Seat,
  wait: Wait,
  units: Units,
  is_halved: Bool,
  overrun: Overrun,
  paid: (Rough, Sum)?,
}

// Returns the entries, and when the last timer ends. Turns on different seats run side by side.
fn turn_entries(turns: [Turn], start: Int) -> (List<Text>, Int) {
  var entries = List<Text>(), free_at = [start; 3]
  for i, turn in turns {
    from = free_at[Int(turn.seat)] + if i == 0 { 0 } else { turn.wait }
    until = from + turn.units * (if turn.is_halved { 30 } else { 60 }) + turn.overrun
    free_at[Int(turn.seat)] = until
    entries.push(timer_line(from, until, turn.seat, is_named: true))
    if turn.paid is some((rough, sum)) {
      entries.push(paid_line(from + rough, turn.seat, sum.text()))
    }
  }

  (entries, free_at.max() else start)
}

// Returns how the payments are read if the files have just these sessions, and their payments.
fn read_alone(book: Book, sessions: [Size]) -> List<Text> {
  placed = evidence_of(book).placing.sessions
  payments = sessions.flat_map(session => copy placed[session].payments).sorted()
  alone = Book {
    ..book,
    sessions: sessions.map(session => book.sessions[session]),
    payments: payments.map(payment => book.payments[payment]),
  }

  as_read(alone, visits_in(alone)[0].purchases)
}

// Jun comes three times. Each time ends in a power cut or just before one, and they're then away
// for longer than the gap: by a few minutes, or by up to a day.
test "what a customer bought on one side of a break doesn't depend on the other side" (
  comings: [(Turn, Turn?, Upto5, Length, Near, Away?); 3],
  is_evening: Bool,
) {
  var entries = List<Text>(), sides = List<List<Size>>(), now = start_time(is_evening) + 60
  for (first, second, early, length, over_gap, away) in comings {
    var turns: List<Turn> = [first]
    if second is some(turn) { turns.push(turn) }
    (lines, end) = turn_entries(turns, now)
    entries.append(lines)
    entries.push(outage_line(end + early, length))
    earlier = sides.sum(side => side.size)
    sides.push(List.filled_by(turns.size, i => Size(earlier + i)))
    now = end + length + 10 + (away else over_gap)
  }

  book = book_of(entries.join("; "))
  found = only_visit(book)
  expect as_read(book, found.purchases).sorted()
    == sides.flat_map(side => read_alone(book, side)).sorted()
}

fn night_minutes(found: Visit) -> Int {
  parts = found.purchases.flat_map(purchase => copy purchase.reading.parts)
  parts.sum(part => if part.credit.hours is none { 0 } else { part.credit.minutes })
}

// Jun isn't cut off, or is back within the gap, or has a friend whose timer outlasts the cut.
type Pause = before_cut(Near, Away) | within_gap(Upto5, Upto5) | friend_stays(Away)

test "a pause that's no break leaves the payments to be read together, unless a sitting adds up" (
  before: Turn,
  pause: Pause,
  length: Length,
  after: Turn,
  is_evening: Bool,
) {
  start = start_time(is_evening) + 60
  (first, end) = turn_entries([before], start)
  (early, away) = match pause {
    :before_cut(near, wait) => (5 + near, wait)
    :within_gap(lead, late) => (lead, 10 - lead - late)
    :friend_stays(wait) => (0, wait)
  }

  var entries = first + turn_entries([after], end + early + length + away).0
  entries.push(outage_line(end + early, length))
  if pause is :friend_stays(_) {
    entries.push("{date_line(start)}; timer {range_text(start, end + length + 1)} d Jun")
  }

  book = book_of(entries.join("; "))
  found = only_visit(book)
  evidence = evidence_of(book)
  together = evidence.settle(found.sessions)
  absence = if pause is :friend_stays(_) { away - 1 } else { early + away }
  if absence <= 10 {
    expect found == together
    return
  }

  last = found.sessions.size - 1
  (one, two) = (evidence.settle(found.sessions[..last]), evidence.settle([last]))
  adds_up = two.mismatch() <= 5 or (one.mismatch() <= 5 and two.unpaid_minutes() <= 5)

  // Even so, the cut mustn't shorten a package, and the same night isn't sold twice.
  is_shortened = absence <= 15 and together.lengthens_package(two)
  is_sold_twice = night_minutes(one) > 0
    and 0 < night_minutes(two) < 480
    and (not is_evening or (last == 1 and end + early + length + away < closing))
  if adds_up and not is_shortened and not is_sold_twice {
    expect as_read(book, found.purchases).sorted()
      == as_read(book, one.purchases + two.purchases).sorted()
  } else {
    expect found == together
  }
}

table Habit  | sum: Int | minutes: Int {
  hour       | 20       | 60
  by_rate    | 50       | 150
  promo      | 50       | 180
  half_night | 80       | 240
  mixed      | 80       | 270
}

type Days = Int where 1 <= it <= 23  // These all fall in January.

// Jun comes back day after day, with a few habits, and leaves within five minutes of running out.
test "a regular is owed no more than the minutes that they left, however many days are read" (
  habits: [(Habit, Upto5, Upto3h); 3],
  days: Days,
) {
  var entries = List<Text>(), bought = List<Int>(), left = 0
  for day in 0..days {
    (habit, early, ahead) = habits[day % 3]
    from = day * 1440 + opening - ahead
    entries.push(paid_line(from, :a, "{habit.sum}"))
    entries.push(timer_line(from, from + habit.minutes - early, :a, is_named: true))
    bought.push(habit.minutes)
    left += early
  }

  expect minutes_bought(entries) == bought
  found = only_visit(book_of(entries.join("; ")))
  expect (found.unpaid_minutes(), found.owed_minutes()) == (0, left)
}

// Jun and some friends come together, pay by the hour and then for the night, and go through the
// same power cuts. Their timers run on, or are restarted, or the power may never come back.
type Party {
  coins: Coins,
  lateness: Lateness,
  rough: Rough,
  overdue: Upto3h?,
  cuts: [(Length, Length, (Upto5, Upto5)?)?; 2],
  last_cut: Upto3h?,
  payer: Seat,
}

fn Party.entries(self, friends: Int) -> List<Text> {
  seats = Seat.all[..friends]
  payer = seats[Int(@payer) % friends]
  begins = opening + @lateness
  var from = begins - 3 * @coins, power_back = from, timers = List<(Int, Int)>()
  var entries: List<Text> = [
    paid_line(from, payer, "{@coins * friends} Regular"),
    paid_line(max(begins + @rough + (@overdue else 0), from + 1), payer, "{80 * friends} Night"),
  ]

  for (wait, length, restart) in @cuts.filter_map(cut => cut) {
    cut = power_back + 20 + wait
    if cut + length + 20 >= closing { break }
    entries.push(outage_line(cut, length))
    power_back = cut + length
    if restart is some((early, late)) {
      timers.push((from, cut - early))
      from = power_back + late
    }
  }

  // They only count as several computers if they get more than five minutes into the night.
  end = if @last_cut is some(wait) {
    min(max(max(from, power_back), opening) + 6 + wait, closing)
  } else {
    closing
  }

  if end < closing { entries.push(outage_line(end, closing - end)) }
  timers.push((from, end))
  for seat in seats {
    for (start, stop) in timers { entries.push(timer_line(start, stop, seat, is_named: true)) }
  }

  entries
}

test "friends who buy the night together each get as much of it as one would alone" (
  party: Party,
  is_three: Bool,
) {
  friends = if is_three { 3 } else { 2 }
  shared = night_of(party.entries(friends)).0
  alone = night_of(party.entries(1)).0
  expect shared >= friends * alone

  // If they pay on time, they get no more either.
  expect party.overdue is not none or shared == friends * alone
}

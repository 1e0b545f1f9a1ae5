// Generates one customer's nights, and checks that power cuts don't shorten their package.
import ./drawn {
  Coins, FewCoins, Lateness, Length, Near, Offset, Overdue, Rough, Upto3h, Upto5, Wait,
}
import ./helpers { book_of, evidence_of, night_figures, purchases_in, visits_in }
import ./typing { Seat, Sum, closing, opening, outage_line, paid_line, timer_line }

// A timer runs on through a power cut, or else stops `early` and restarts `late`.
type Reaction = runs_on | restarts(early: Upto5, late: Upto5, seat: Seat)

// Jun pays by the hour, then for the night as that runs out, and stays until the morning.
type Evening {
  coins: Coins,
  lateness: Lateness,
  rough: Rough,
  cuts: List<(Length, Length, Reaction)>,
}

fn Evening.begins(self) -> Int { opening + @lateness }

fn Evening.noted(self) -> Int { @begins() + max(@rough, -3 * @coins) }

// Returns the entries, and the minutes that the cuts took. With no name, Jun changes seats only
// once the night's payment is more than the slack ago, since before that it may be taken for a
// newcomer's. The power stays on for more than `steady` minutes at a time.
fn Evening.entries(self, is_named: Bool, steady: Int = 10) -> (List<Text>, Int) {
  var from = @begins() - 3 * @coins, power_back = from, seat = Seat.a, lost = 0
  var entries: List<Text> = [paid_line(from, :a, "{@coins} Regular")]
  var paid_at = Seat.a
  for (wait, length, reaction) in @cuts {
    cut = power_back + steady + wait
    if cut + length + 5 >= closing { break }
    entries.push(outage_line(cut, length))
    power_back = cut + length
    lost += length
    if reaction is :restarts(early, late, next_seat) {
      entries.push(timer_line(from, cut - early, seat, is_named))
      from = power_back + late
      if is_named or cut > @noted() + 15 { seat = next_seat }
      lost += early + late
      if from <= @begins() + @rough { paid_at = seat }
    }
  }

  entries.push(timer_line(from, closing, seat, is_named))
  entries.push(paid_line(@noted(), paid_at, "80 Night"))
  (entries, lost)
}

test "power cuts leave a night package its length, and what they took is owed" (evening: Evening) {
  (entries, lost) = evening.entries(is_named: true)
  expect visits_in(book_of(entries.join("; "))).size == 1
  expect night_figures(entries) == (closing - evening.begins(), 0, lost)
}

// With no name, Jun may be taken for a newcomer if that gives at least as much of the night. The
// package then begins at most the slack before it was noted. Jun has still paid for every minute.
fn expect_whole_night(evening: Evening, steady: Int = 10) {
  (entries, lost) = evening.entries(is_named: false, steady: steady)
  (night, unpaid, owed) = night_figures(entries)
  gained = night - (closing - evening.begins())
  expect gained >= 0 and unpaid == 0 and owed == lost + gained

  book = book_of(entries.join("; "))
  visits = visits_in(book)
  if visits.size == 1 {
    expect gained == 0
    return
  }

  noted = book.payments.last_where(payment => payment.amount == 80) else panic("Jun paid 80")
  midnight = noted.at - evening.noted()
  expect book.powered_time(noted.at) - book.powered_time(midnight + closing - night) <= 15
}

test "with no name, power cuts never shorten a night package" (evening: Evening) {
  expect_whole_night(evening)
}

test "quick, short cuts just as the hourly time runs out don't shorten a night package" (
  coins: FewCoins,
  lateness: Lateness,
  rough: Rough,
  cuts: [(Near, Near, Upto5, Upto5); 3],
) {
  var evening = Evening { coins, lateness, rough, cuts: [] }
  for (wait, length, early, late) in cuts {
    evening.cuts.push((wait, length, :restarts(early, late, :a)))
  }

  expect_whole_night(evening)
}

test "power that comes back for only a few minutes doesn't shorten a night package" (
  coins: FewCoins,
  lateness: Lateness,
  rough: Rough,
  cuts: [(Near, Length); 4],
) {
  var evening = Evening { coins, lateness, rough, cuts: [] }
  for (wait, length) in cuts { evening.cuts.push((wait, length, :restarts(0, 0, :a))) }
  expect_whole_night(evening, steady: 0)
}

// Jun has been into the night for more than five minutes when a cut first stops the timer, and pays
// for it at any time until the morning.
test "power cuts don't shorten a night package that's in use, however late it's paid for" (
  coins: Coins?,
  lateness: Lateness,
  overdue: Overdue,
  cuts: [(Length, Length, Upto5, Upto5); 3],
  is_named: Bool,
) {
  begins = opening + lateness
  var entries: List<Text> = [paid_line(min(begins + overdue, closing), :a, "80 Night")]
  var from = begins - 3 * (coins else 0), power_back = begins, lost = 0
  if coins is some(count) { entries.push(paid_line(from, :a, "{count} Regular")) }
  for (wait, length, early, late) in cuts {
    cut = power_back + 10 + wait
    if cut + length + 5 >= closing { break }
    entries.push(outage_line(cut, length))
    entries.push(timer_line(from, cut - early, :a, is_named))
    power_back = cut + length
    from = power_back + late
    lost += early + length + late
  }

  entries.push(timer_line(from, closing, :a, is_named))
  expect night_figures(entries) == (closing - begins, 0, lost)
}

type Left = Int where 16 <= it <= 59
type LongCut = Int where 1 <= it <= 181

// Jun comes back from the cut to more than the slack of hourly time, and pays once that's used up.
test "a long cut doesn't shorten a night package that's bought as the hourly time runs out" (
  lateness: Lateness,
  left: Left,
  length: LongCut,
  overdue: Overdue,
  is_named: Bool,
) {
  begins = opening + lateness
  back = begins - left + length
  entries: List<Text> = [
    paid_line(begins - 60, :a, "20 Regular"),
    timer_line(begins - 60, begins - left, :a, is_named),
    outage_line(begins - left, length),
    timer_line(back, closing, :a, is_named),
    paid_line(min(back + left + overdue, closing), :a, "80 Night"),
  ]

  expect night_figures(entries) == (closing - begins, 0, length)
}

// Jun uses all of the hourly time, which the cuts make last longer, and then buys the night. It has
// a timer of its own, which with a name may be on another seat.
test "power cuts that were made up for don't shorten a night package on a new timer" (
  lateness: Lateness,
  cuts: [(Near, Length, Reaction)?; 2],
  pause: Upto5,
  rough: Rough,
  named_seat: Seat?,
) {
  is_named = named_seat is not none
  due = opening + lateness
  var from = due - 60, stopped = from, power_back = from, lost = 0
  var entries: List<Text> = [paid_line(from, :a, "20 Regular")]
  for (wait, length, reaction) in cuts.filter_map(cut => cut) {
    cut = power_back + 10 + wait
    entries.push(outage_line(cut, length))
    power_back = cut + length
    lost += length
    if reaction is :restarts(early, late, _) {
      stopped = cut - early
      entries.push(timer_line(from, stopped, :a, is_named))
      from = power_back + late
      lost += early + late
    }
  }

  restarted = due + lost + pause
  noted = restarted + rough
  seat = named_seat else Seat.a
  entries.push(timer_line(from, due + lost, :a, is_named))
  entries.push(timer_line(restarted, closing, seat, is_named))
  entries.push(paid_line(noted, seat, "80 Night"))

  // A rough time may put the payment at the timer before. The night then began before the pause. It
  // began with that timer if it looks bought on coming back from a long cut, or as a newcomer's is
  // no shorter.
  book = book_of(entries.join("; "))
  placed = evidence_of(book).placing.sessions
  begins = if placed[placed.size - 1].has_opening {
    due + pause
  } else if due + 15 < noted <= from + 15 and stopped <= due + 5 {
    from
  } else if not is_named and visits_in(book).size > 1 {
    from.clamp(opening, due)
  } else {
    due
  }

  expect night_figures(entries) == (closing - begins, 0, restarted - begins)
}

test "a power cut that delays the timer is owed, and the customer's own delay isn't" (
  lateness: Lateness,
  length: Length,
  delay: Wait,
  is_cut_first: Bool,
  is_named: Bool,
) {
  paid = opening + lateness
  entries: List<Text> = [
    paid_line(paid, :a, "80 Night"),
    outage_line(if is_cut_first { paid } else { paid + delay }, length),
    timer_line(paid + delay + length, closing, :a, is_named),
  ]

  expect night_figures(entries) == (closing - paid - delay, 0, length)
}

test "a night package keeps its length if the power fails before it begins, and stays off" (
  coins: Coins,
  lateness: Lateness,
  rough: Rough,
  stop: Upto3h,
  is_named: Bool,
) {
  begins = opening + lateness
  from = begins - 3 * coins
  cut = min(from + 1 + stop, begins)
  entries: List<Text> = [
    paid_line(from, :a, "{coins} Regular"),
    paid_line(max(begins + rough, from), :a, "80 Night"),
    timer_line(from, cut, :a, is_named),
    outage_line(cut, closing - cut),
  ]

  expect night_figures(entries) == (closing - begins, 0, closing - cut)
}

// The power is off from before one night ends until around the start of the next.
test "a package that's bought after a day-long power cut has at least the rest of that night" (
  coins: Coins,
  ahead: Upto3h,
  back: Offset,
  overdue: Upto3h,
  is_restarted: Bool,
  is_named: Bool,
) {
  cut = 6 * 60 - ahead
  power_back = opening + 3 * back
  noted = max(power_back, opening) + overdue
  var entries: List<Text> = [
    paid_line(cut - 10, :a, "{coins} Regular"),
    outage_line(cut, power_back - cut),
    paid_line(noted, :a, "80 Night"),
  ]

  until = min(noted + 60, cut + 23 * 60)
  if is_restarted {
    entries.push(timer_line(cut - 10, cut, :a, is_named))
    entries.push(timer_line(power_back, until, :a, is_named))
  } else {
    entries.push(timer_line(cut - 10, until, :a, is_named))
  }

  expect night_figures(entries).0 >= closing - (noted + 15)
}

// Returns each payment's readings, the chosen one or not, in the notebook's order.
fn prices_that_fit(entries: [Text]) -> List<List<Text>> {
  purchases = purchases_in(book_of(entries.join("; ")))
  purchases.sorted_by(purchase => purchase.payment).map(purchase => {
    (purchase.others + [purchase.reading]).map(reading => "{reading}").sorted()
  })
}

test "a power cut that lasts the night takes no price away from a payment before it" (
  coins: Coins,
  ahead: Upto3h,
  stop: Upto3h,
  sum: Sum,
  is_named: Bool,
) {
  from = opening - 3 * coins
  noted = max(opening - ahead, from + 1)
  cut = noted + stop
  paid: List<Text> = [paid_line(from, :a, "{coins} Regular"), paid_line(noted, :a, sum.text())]
  cut_off: List<Text> = [timer_line(from, cut, :a, is_named), outage_line(cut, closing - cut)]
  expect prices_that_fit(paid + cut_off)
    == prices_that_fit(paid + [timer_line(from, closing, :a, is_named)])
}

// Jun is cut off in the morning, may use some of what's owed at noon, and buys the night as the
// evening's hourly time runs out.
test "an earlier power cut never shortens a night package, and lengthens it only across a break" (
  taken: Length,
  made_up: Upto3h,
  coins: Coins,
  lateness: Lateness,
  is_named: Bool,
) {
  begins = opening + lateness
  used_at_noon = min(made_up, taken)
  var entries: List<Text> = [
    paid_line(7 * 60, :a, "40 Regular"),
    timer_line(7 * 60, 9 * 60 - taken, :a, is_named),
    outage_line(9 * 60 - taken, 120),
    paid_line(begins - 3 * coins, :a, "{coins} Regular"),
    paid_line(begins, :a, "80 Night"),
    timer_line(begins - 3 * coins, closing, :a, is_named),
  ]

  if used_at_noon > 0 {
    entries.push(timer_line(12 * 60, 12 * 60 + used_at_noon, :a, is_named))
  }

  // Only a name ties the timer at noon to the morning's credit.
  if not is_named {
    expect night_figures(entries) == (closing - begins, used_at_noon, taken)
    return
  }

  // With a gap this long, there's no break.
  expect night_figures(entries, gap: 24 * 60) == (closing - begins, 0, taken - used_at_noon)

  // Nor does the break matter, since the evening adds up by itself.
  expect night_figures(entries) == (closing - begins, 0, taken - used_at_noon)

  // With a cut in the night it doesn't. Then, without the morning, its hourly time pays for noon
  // first and runs out sooner, unless noon was so short as to add up by itself.
  entries.push(outage_line(closing - 60, 10))
  sooner = if used_at_noon <= 5 { 0 } else { min(min(used_at_noon, 3 * coins), lateness) }
  expect night_figures(entries)
    == (closing - begins + sooner, 0, taken - used_at_noon + sooner + 10)
}

// Generates nights that friends buy for several computers, and checks what each of them gets.
import ./drawn { Coins, Lateness, Length, Rough, Upto3h, Upto5, Wait }
import ./helpers { book_of, night_figures, purchases_in, visits_in }
import ./typing {
  Seat, closing, date_line, opening, outage_line, paid_line, range_text, timer_line,
}

// Jun buys the night for two computers. One may start a little later, and either may stop early.
test "a night package that starts a computer is the rest of the night, whatever the other one does" (
  lateness: Lateness,
  computers: [(Wait, Rough, Upto3h); 2],
  cut: (Upto3h, Length)?,
) {
  var entries = List<Text>(), nights = List<Int>()
  for i, (wait, rough, early) in computers {
    from = opening + lateness + wait
    entries.push(paid_line(from + rough, Seat.all[i], "80 Night"))
    entries.push(timer_line(from, closing - early, Seat.all[i], is_named: true))
    nights.push(closing - from)
  }

  if cut is some((ahead, length)) { entries.push(outage_line(closing - ahead, length)) }
  purchases = purchases_in(book_of(entries.join("; ")))
  expect purchases.map(purchase => purchase.reading.minutes()).sorted() == nights.sorted()
}

type Friends = Int where 1 <= it <= 4
type Packages = Int where 1 <= it <= 12
type Step = Int where 0 <= it <= 16

// A timer starts and stops close to the edges of the night or to its middle, or on the next night.
table Landmark | at: Int {
  dusk         | 21 * 60 + 52
  middle       | 26 * 60
  dawn         | 29 * 60 + 52
  next_night   | 46 * 60
}

// Tries every set of timers, and counts the minutes of the first night that they all ran for.
fn computers_in(timers: [(Int, Int)]) -> Int {
  var most = 1
  for set in 1..1 << timers.size {
    var members = List<(Int, Int)>(), together = 0
    for i, timer in timers {
      if ((set >> i) & 1) == 1 { members.push(timer) }
    }

    for at in opening..closing {
      if members.all(((from, until)) => from <= at < until) { together += 1 }
    }

    if together > 5 { most = max(most, members.size) }
  }

  most
}

// Jun pays for the night, in packages of three hours. They're dealt out like cards, for as long as
// the next computer has some of the night left.
test "a payment's packages are shared evenly among the computers that run side by side that night" (
  others: [(Landmark, Step, Landmark, Step); 3],
  lateness: Lateness,
  packages: Packages,
) {
  begins = opening + lateness
  var timers: List<(Int, Int)> = [(begins, begins + 20)]
  for (first, from, last, until) in others {
    if 0 < last.at + until - (first.at + from) < 1440 {
      timers.push((first.at + from, last.at + until))
    }
  }

  var lines = "package Owl 30 3h 22:00-06:00; {paid_line(begins, :a, "{30 * packages} Owl")}"
  for i, (from, until) in timers {
    seat = if i == 0 { "a" } else { "PC{i}" }
    lines.add("; {date_line(from)}; timer {range_text(from, until)} {seat} Jun")
  }

  var shares = List.filled(computers_in(timers), 0), dealt = 0
  while dealt < packages and shares[dealt % shares.size] < closing - begins {
    edit share = shares[dealt % shares.size]
    share = min(share + 180, closing - begins)
    dealt += 1
  }

  part = visits_in(book_of(lines))[0].purchases[0].reading.parts[0]
  expect (part.credit.minutes, part.cost.units) == (shares.sum(), 3000 * dealt)
}

test "friends who pay for the night together have no unpaid use, and are each owed a power cut" (
  friends: Friends,
  lateness: Lateness,
  overdue: Upto3h,
  cut: (Upto3h, Length)?,
) {
  begins = opening + lateness
  var entries: List<Text> = [paid_line(begins + overdue, :a, "{80 * friends} Night")]
  for seat in ["a", "b", "c", "d"][..friends] {
    entries.push("{date_line(begins)}; timer {range_text(begins, closing)} {seat} Jun")
  }

  if cut is some((wait, length)) { entries.push(outage_line(begins + wait, length)) }
  expect night_figures(entries) == (friends * (closing - begins), 0, friends * (cut?.1 else 0))
}

// Jun and some friends come together, pay by the hour and then for the night, and go through the
// same power cuts. Their timers run on, or are restarted, or the power may never come back.
type Party {
  coins: Coins,
  lateness: Lateness,
  rough: Rough,
  overdue: Upto3h?,
  cuts: [(Length, Length, (Upto5, Upto5)?)?; 2],
  last_cut: Upto3h?,
  payer: Seat,
}

fn Party.entries(self, friends: Int) -> List<Text> {
  seats = Seat.all[..friends]
  payer = seats[Int(@payer) % friends]
  begins = opening + @lateness
  var from = begins - 3 * @coins, power_back = from, timers = List<(Int, Int)>()
  var entries: List<Text> = [
    paid_line(from, payer, "{@coins * friends} Regular"),
    paid_line(max(begins + @rough + (@overdue else 0), from + 1), payer, "{80 * friends} Night"),
  ]

  for (wait, length, restart) in @cuts.filter_map(cut => cut) {
    cut = power_back + 20 + wait
    if cut + length + 20 >= closing { break }
    entries.push(outage_line(cut, length))
    power_back = cut + length
    if restart is some((early, late)) {
      timers.push((from, cut - early))
      from = power_back + late
    }
  }

  // They only count as several computers if they get more than five minutes into the night.
  end = if @last_cut is some(wait) {
    min(max(max(from, power_back), opening) + 6 + wait, closing)
  } else {
    closing
  }

  if end < closing { entries.push(outage_line(end, closing - end)) }
  timers.push((from, end))
  for seat in seats {
    for (start, stop) in timers { entries.push(timer_line(start, stop, seat, is_named: true)) }
  }

  entries
}

test "friends who buy the night together each get as much of it as one would alone" (
  party: Party,
  is_three: Bool,
) {
  friends = if is_three { 3 } else { 2 }
  shared = night_figures(party.entries(friends)).0
  alone = night_figures(party.entries(1)).0
  expect shared >= friends * alone

  // If they pay on time, they get no more either.
  expect party.overdue is not none or shared == friends * alone
}

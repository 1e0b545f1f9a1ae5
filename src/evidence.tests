import ./clock
import ./helpers { book_of, evidence_of, settle_all }

// Settles all the sessions as one visit, and returns what was bought, what's unpaid and what's
// owed.
fn settled(lines: Str) -> (Text, Int, Int) {
  book = book_of(lines)
  found = if book.sessions.is_empty() {
    evidence_of(book).settle_unplaced(0)
  } else {
    settle_all(book)
  }

  names = found.purchases.map(purchase => {
    purchase.reading.parts.map(part => book.offers[part.offer].name).join("+")
  })

  (names.join(" "), found.unpaid_minutes(), found.owed_minutes())
}

test "the timer shows which price was sold" {
  expect settled("paid 9:00 A 50; timer 9:00-11:30 A") == ("Regular", 0, 0)
  expect settled("paid 9:00 A 50; timer 9:00-11:35 A") == ("Regular", 5, 0)
  expect settled("paid 9:00 A 50; timer 9:00-11:36 A") == ("Promo", 0, 24)
  expect settled("paid 9:00 A 50; timer 9:00-12:30 A") == ("Promo", 30, 0)
  expect settled("paid 9:00 A 70; timer 9:00-13:00 A") == ("Promo+Regular", 0, 0)
}

test "if the timer can't tell, it's the plainest sale, and then the most time" {
  expect settled("paid 9:00 A 50; timer 9:00-10:00 A") == ("Promo", 0, 120)
  expect settled("paid 9:00 A 60; timer 9:00-10:00 A") == ("Regular", 0, 120)
  expect settled("paid 9:00 A 50") == ("Promo", 0, 180)
  expect settled("paid 5:57 A 80") == ("Regular", 0, 240)
}

test "a visit's payments are read together" {
  expect settled("paid 9:00 A 50; paid 11:00 A 100; timer 9:00-17:00 A") == ("Promo Regular", 0, 0)
}

test "a price that the notebook names is the one that was sold" {
  expect settled("paid 9:00 A 50 Regular; timer 9:00-12:00 A") == ("Regular", 30, 0)
  expect settled("paid 9:00 A 70 Promo; timer 9:00-12:30 A") == ("Promo+Regular", 0, 30)
  expect settled("paid 9:00 A 80 Night; timer 9:00-10:00 A") == ("Night", 60, 480)
  expect settled("paid 9:00 A 20 Promo; timer 9:00-10:00 A") == ("", 60, 0)
}

test "a night package is sold only around its hours, and pays only in them" {
  expect settled("paid 9:00 A 80; timer 9:00-10:00 A") == ("Regular", 0, 180)
  expect settled("paid 21:50 A 80; timer 21:50-6:20 A") == ("Night", 30, 0)
  expect settled("paid 21:00 A 100; timer 21:00-6:00 A") == ("Night+Regular", 0, 0)
}

test "a rough time doesn't change how much of the night was sold" {
  noted = each("22:50", "23:00", "23:10", "23:45")
  expect settled("paid {noted} A 80; timer 23:00-6:00 A") == ("Night", 0, 0)
  expect settled("paid 21:00 A 40; paid {noted} A 80; timer 21:00-6:00 A")
    == ("Regular Night", 0, 0)
}

test "night minutes that a power cut took are owed, but don't pay for the morning" {
  expect settled("paid 23:00 A 80; timer 23:00-6:00 A; outage 23:10-23:50") == ("Night", 0, 40)
  expect settled("paid 23:00 A 80; timer 23:00-6:30 A; outage 23:10-23:50") == ("Night", 30, 40)
}

test "a night package that's bought well after a power cut goes back only to its own timer" {
  cut_off = "paid 21:00 A 20; timer 21:00-21:30 A; outage 21:30-23:00"
  expect settled("{cut_off}; paid 23:00 A 80 Night; timer 23:00-6:00 A") == ("Regular Night", 0, 30)

  // The hour would have run out in the last minutes of the night before.
  long_cut = "paid 4:55 A 20; timer 4:55-5:30 A; outage 5:30-22:00"
  expect settled("{long_cut}; paid 22:00 A 80 Night; timer 22:00-6:00 A")
    == ("Regular Night", 0, 25)

  expect settled("{long_cut}; paid 22:25 A 80 Night; timer 22:00-6:00 A")
    == ("Regular Night", 0, 25)

  overran = "paid 4:55 A 20; timer 4:55-6:05 A; outage 6:05-22:00"
  expect settled("{overran}; paid 22:00 A 80 Night; timer 22:00-6:00 A") == ("Regular Night", 10, 0)
}

test "a night package that's paid in advance is still one if the power fails before the night" {
  paid = "paid 21:00 A 20; paid 21:30 A 80"
  expect settled("{paid}; timer 21:00-21:50 A; outage 21:50-7:00") == ("Regular Night", 0, 490)
}

test "an afternoon's top-up doesn't become a night package because the power stays off" {
  paid = "paid 14:00 A 20; paid 14:50 A 80"
  expect settled("{paid}; timer 14:00-14:55 A; outage 14:55-23:00") == ("Regular Regular", 0, 245)
}

test "a timer that runs through a day-long power cut doesn't make tonight's package last night's" {
  lines = "paid 4:55 A 20; timer 4:55-23:30 A; outage 5:30-22:00; paid 22:00 A 80 Night"
  expect settled(lines) == ("Regular Night", 0, 415)
}

test "a night package goes back before a cut if the earlier time was overrun by over five minutes" {
  night = "outage 22:10-23:00; paid 23:00 A 80 Night; timer 23:00-6:00 A"
  expect settled("paid 21:00 A 20; timer 21:00-22:05 A; {night}") == ("Regular Night", 5, 0)
  expect settled("paid 21:00 A 20; timer 21:00-22:06 A; {night}") == ("Regular Night", 0, 54)
}

test "a customer with two computers is owed a power cut on each" {
  lines = ["A", "B"].map(seat => {
    "paid 21:00 {seat} 20; paid 22:00 {seat} 80; timer 21:00-21:20 {seat}; timer 21:30-6:00 {seat}"
  })

  expect settled("{lines.join("; ")}; outage 21:20-21:30") == ("Regular Regular Night Night", 0, 20)
}

test "a friend's night package isn't shortened by what's left of the first" {
  two = "paid 23:00 A 80; paid 23:00 B 80; timer 23:00-5:50 A; timer 23:00-5:50 B"
  expect settled("{two}; date 2027-01-09; outage 5:50-7:00") == ("Night Night", 0, 20)
}

test "unpaid use is split around a power cut" {
  book = book_of("paid 9:00 A 10; timer 9:00-10:00 A; outage 9:40-9:50")
  expect settle_all(book).unpaid.map(use => "{use.span}")
    == ["2027-01-08 09:30-09:40", "2027-01-08 09:50-10:00"]
}

type Tens = Int where 1 <= it <= 12
type Used = Int where 1 <= it <= 14 * 60

// Returns each way to read the payments by day, as a number of minutes and a number of parts.
fn combinations(amounts: [Tens]) -> List<(Int, Int)> {
  var totals: List<(Int, Int)> = [(0, 0)]
  for tens in amounts {
    var ways: List<(Int, Int)> = [(tens * 30, 1)]
    if tens >= 5 {
      ways.push((tens / 5 * 180 + tens % 5 * 30, if tens % 5 == 0 { 1 } else { 2 }))
    }

    totals = totals.flat_map(total => ways.map(way => (total.0 + way.0, total.1 + way.1)))
  }

  totals
}

test "by day, the result is that of trying every combination" (amounts: [Tens; 3], used: Used) {
  var lines = "timer 7:00-{clock.time_text(7 * 60 + used)} A"
  for tens in amounts { lines.add("; paid 7:00 A {tens * 10}") }
  best = combinations(amounts).min_by(((minutes, parts)) => {
    ((minutes - used).abs() > 5, max(used - minutes, 0), parts, -minutes)
  }) else panic("there's always one")

  (_, unpaid, owed) = settled(lines)
  expect (unpaid, owed) == (max(used - best.0, 0), max(best.0 - used, 0))
}

type SmallTens = Int where 1 <= it <= 10
type Nearby = Int where -8 <= it <= 8
type Brief = Int where 1 <= it <= 8

// The timer stops close to where one of the readings runs out, and the power fails close to that.
test "the time adding up counts for nothing just when the visit is cut off" (
  amounts: [SmallTens; 2],
  which: u8,
  overrun: Nearby,
  cut_after: Nearby,
  cut_length: Brief,
) {
  totals = combinations(amounts.map(tens => Tens(tens)))
  end = 7 * 60 + totals[Int(which) % totals.size].0 + overrun
  cut_from = end + cut_after
  cut_until = cut_from + cut_length
  var lines = "timer 7:00-{clock.time_text(end)} A"
  lines.add("; outage {clock.time_text(cut_from)}-{clock.time_text(cut_until)}")
  for tens in amounts { lines.add("; paid 7:00 A {tens * 10}") }

  used = end - 7 * 60 - max(min(end, cut_until) - cut_from, 0)
  is_cut_off = cut_from <= end <= cut_until or 0 <= cut_after <= 5
  best = totals.min_by(((minutes, parts)) => {
    (not is_cut_off and (minutes - used).abs() > 5, max(used - minutes, 0), parts, -minutes)
  }) else panic("there's always one")

  (_, unpaid, owed) = settled(lines)
  expect (unpaid, owed) == (max(used - best.0, 0), max(best.0 - used, 0))
}

test "a visit is cut off from five minutes before a power cut to its last moment" {
  promo = "paid 9:00 A 50; timer 9:00-11:30 A"
  expect settled("{promo}; outage 11:36-12:00") == ("Regular", 0, 0)
  expect settled("{promo}; outage 11:35-12:00") == ("Promo", 0, 30)
  expect settled("{promo}; outage 11:28-11:30") == ("Promo", 0, 32)
  expect settled("{promo}; outage 11:27-11:29") == ("Regular", 0, 2)
}

test "only the timer that ends last can cut a visit off" {
  expect settled("paid 9:00 A 50; timer 9:00-10:00 A; outage 10:00-10:30; timer 10:30-12:00 A")
    == ("Regular", 0, 0)

  shared = "paid 9:00 A 50; timer 9:00-11:00 A; timer 9:30-10:00 B"
  expect settled("{shared}; outage 11:00-12:00") == ("Promo", 0, 30)
  expect settled("{shared}; outage 10:00-10:02") == ("Regular", 0, 2)
}

test "a regular with too many payments to try them all isn't sold time that they can't use" {
  var lines = "hourly Owl 10 0:00-5:00"
  for day in 1..=28 {
    lines.add("; date 2027-02-{day.zero_pad(2)}")
    lines.add("; paid 21:00 A {80 + day % 3 * 10}; timer 21:00-1:00 A Jun")
  }

  expect settled(lines).1 == 0
}

test "a late payment for two friends' nights isn't put off by a third friend's package" {
  first = "paid 22:00 A 80; timer 22:00-6:00 A; timer 23:00-6:00 B; timer 23:00-6:00 C"
  expect settled("{first}; date 2027-01-09; paid {each("0:00", "3:00")} B 160")
    == ("Night Night", 0, 0)
}

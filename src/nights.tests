import ./drawn { Lateness, Length, Overdue, Upto3h }
import ./helpers { book_of, minutes_bought, night_figures, settle_all }
import ./typing { Seat, closing, opening, outage_line, paid_line, timer_line }

// Settles all the sessions as one visit, and returns the minutes that each payment bought.
fn bought(lines: Str) -> List<Int> {
  book = book_of("package Owl 30 3h 22:00-06:00; package Early 40 4h 05:00-09:00; {lines}")
  settle_all(book).purchases.map(purchase => purchase.reading.minutes())
}

const all_night = "paid 22:00 A 80 Night; timer 22:00-6:00 A"
const morning = "date 2027-01-09"

test "short packages are for tonight until one of them lasts to the close" {
  owls = "paid 22:00 A 60 Owl; timer 22:00-6:00 A; {morning}; paid 4:00 A 30 Owl"
  expect bought("{owls}; paid 5:55 A 30 Owl") == [360, 120, 180]
  expect bought("paid 22:00 A 90 Owl; timer 22:00-6:00 A; {morning}; paid 5:55 A 90 Owl")
    == [480, 480]
}

test "a package covers the night for any other with the same hours, and for no others" {
  expect bought("{all_night}; {morning}; paid 5:55 A 30 Owl") == [480, 180]
  expect bought("{all_night}; {morning}; paid 5:55 A 40 Early") == [480, 185]
}

test "hourly time that lasts until the morning isn't a package" {
  hourly = "paid 22:00 A 160 Regular; timer 22:00-6:00 A"
  expect bought("{hourly}; {morning}; paid 3:00 A 80 Night") == [480, 180]
}

test "a payment that starts a friend's computer is for tonight, though another friend has left" {
  first = "{all_night}; paid 22:00 B 80 Night; timer 22:00-1:00 B"
  expect bought("{first}; {morning}; paid 2:00 C 80 Night; timer 2:00-6:00 C") == [480, 480, 240]
}

test "a night that's paid for ahead leaves a friend's to be bought when it comes" {
  second = "timer 22:00-6:00 A; timer 23:00-6:00 B; paid 23:30 B 80 Night"
  expect bought("{all_night}; {morning}; paid 5:55 A 80 Night; {second}") == [480, 480, 420]
}

test "with no price named, another that adds up still wins" {
  second = "{morning}; paid 5:55 A 80; timer 22:00-6:00 A"
  expect bought("{all_night}; {second}") == [480, 480]
  expect bought("{all_night}; outage 22:00-1:27; {second}") == [480, 270]
}

test "the last date has a next night too" {
  expect bought("date 9999-12-30; {all_night}; paid 23:00 A 80 Night; paid 23:30 A 80 Night")
    == [480, 480, 480]
}

type Trio = Int where 1 <= it <= 3

// Up to three friends have the night, and one of them then pays for some of the group again, at any
// time until the morning. Alone, Jun needn't have a name.
test "nobody is sold hours that they already have, but gets the whole of the next night" (
  friends: Trio,
  paid_for: Trio,
  lateness: Lateness,
  ahead: Overdue,
  cut: (Upto3h, Length)?,
  is_named: Bool,
  is_price_named: Bool,
  comes_back: Bool,
) {
  begins = opening + lateness
  again = min(paid_for, friends)

  // Time that's owed for a cut can make another price add up by chance on the next night.
  price = if is_price_named or (comes_back and cut is not none) { "Night" } else { "" }
  var entries: List<Text> = [
    paid_line(begins, :a, "{80 * friends} Night"),
    paid_line(max(closing - 1 - ahead, begins + 1), :a, "{80 * again} {price}"),
  ]

  for i, seat in Seat.all[..friends] {
    has_name = is_named or friends > 1
    entries.push(timer_line(begins, closing, seat, has_name))
    if comes_back and i < again {
      entries.push(timer_line(opening + 1440, closing + 1440, seat, has_name))
    }
  }

  if cut is some((wait, length)) { entries.push(outage_line(begins + wait, length)) }
  expect minutes_bought(entries) == [friends * (closing - begins), again * 480]
}

test "a payment is for tonight while one of the friends' computers has no package" (
  lateness: Lateness,
  waits: [Length; 2],
  overdue: [Upto3h; 2],
) {
  var from = opening + lateness, nights: List<Int> = [closing - from]
  var entries: List<Text> = [paid_line(from, :a, "80 Night"), timer_line(from, closing, :a, true)]
  var noted = from
  for i, seat in Seat.all[1..] {
    from += waits[i]
    noted = min(max(noted + 1, from + overdue[i]), closing - 2 + i)
    entries.push(timer_line(from, closing, seat, is_named: true))
    entries.push(paid_line(noted, seat, "80 Night"))
    nights.push(closing - from)
  }

  expect minutes_bought(entries) == nights
}

// Jun leaves each morning having paid for the next visit, which may be some nights later.
test "a regular who always pays for the next night on the way out is never short" (
  nights: [(Trio, Upto3h); 4],
  lateness: Lateness,
) {
  var entries: List<Text> = [paid_line(opening + lateness, :a, "80 Night")], midnight = 0
  for i, (days_away, ahead) in nights {
    from = midnight + opening + if i == 0 { lateness } else { 0 }
    entries.push(timer_line(from, midnight + closing, :a, is_named: true))
    entries.push(paid_line(midnight + closing - ahead, :a, "80 Night"))
    midnight += days_away * 1440
  }

  expect minutes_bought(entries) == [480 - lateness, 480, 480, 480, 480]
  expect night_figures(entries) == (480, 0, 480)
}

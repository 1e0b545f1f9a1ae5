import ./helpers { book_of, settle_all }

// Settles all the sessions as one visit, and returns the minutes that each payment bought.
fn bought(lines: Str) -> List<Int> {
  book = book_of("package Owl 30 3h 22:00-06:00; package Early 40 4h 05:00-09:00; {lines}")
  settle_all(book).purchases.map(purchase => purchase.reading.minutes())
}

const all_night = "paid 22:00 A 80 Night; timer 22:00-6:00 A"
const morning = "date 2027-01-09"

test "short packages are for tonight until one of them lasts to the close" {
  owls = "paid 22:00 A 60 Owl; timer 22:00-6:00 A; {morning}; paid 4:00 A 30 Owl"
  expect bought("{owls}; paid 5:55 A 30 Owl") == [360, 120, 180]
  expect bought("paid 22:00 A 90 Owl; timer 22:00-6:00 A; {morning}; paid 5:55 A 90 Owl")
    == [480, 480]
}

test "a package covers the night for any other with the same hours, and for no others" {
  expect bought("{all_night}; {morning}; paid 5:55 A 30 Owl") == [480, 180]
  expect bought("{all_night}; {morning}; paid 5:55 A 40 Early") == [480, 185]
}

test "hourly time that lasts until the morning isn't a package" {
  hourly = "paid 22:00 A 160 Regular; timer 22:00-6:00 A"
  expect bought("{hourly}; {morning}; paid 3:00 A 80 Night") == [480, 180]
}

test "a payment that starts a friend's computer is for tonight, though another friend has left" {
  first = "{all_night}; paid 22:00 B 80 Night; timer 22:00-1:00 B"
  expect bought("{first}; {morning}; paid 2:00 C 80 Night; timer 2:00-6:00 C") == [480, 480, 240]
}

test "a night that's paid for ahead leaves a friend's to be bought when it comes" {
  second = "timer 22:00-6:00 A; timer 23:00-6:00 B; paid 23:30 B 80 Night"
  expect bought("{all_night}; {morning}; paid 5:55 A 80 Night; {second}") == [480, 480, 420]
}

test "with no price named, another that adds up still wins" {
  second = "{morning}; paid 5:55 A 80; timer 22:00-6:00 A"
  expect bought("{all_night}; {second}") == [480, 480]
  expect bought("{all_night}; outage 22:00-1:27; {second}") == [480, 270]
}

test "the last date has a next night too" {
  expect bought("date 9999-12-30; {all_night}; paid 23:00 A 80 Night; paid 23:30 A 80 Night")
    == [480, 480, 480]
}

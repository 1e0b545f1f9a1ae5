import ./clock { time_text }
import ./drawn { Upto3h, Upto5 }
import ./helpers { as_read, book_of, minutes_bought, only_visit, settle_all }
import ./typing { opening, paid_line, timer_line }

// Returns the minutes that each payment bought, and those that are unpaid and owed.
fn figures(lines: Str) -> Text {
  found = only_visit(book_of(lines))
  bought = found.purchases.map(purchase => purchase.reading.minutes())
  "{bought} -{found.unpaid_minutes()} +{found.owed_minutes()}"
}

// By itself this adds up, at the hourly rate. It could also be a promo with 30 minutes left.
const by_rate = "paid 9:00 A 50; timer 9:00-11:30 A Jun"

test "a sitting ends once the power has been on for longer than the gap" {
  expect figures("{by_rate}; paid 11:40 A 20; timer 11:40-12:00 A Jun") == "[180, 60] -0 +70"
  expect figures("{by_rate}; paid 11:41 A 20; timer 11:41-12:01 A Jun") == "[150, 60] -0 +40"
  expect figures("{by_rate}; outage 11:36-13:00; paid 13:04 A 20; timer 13:04-13:24 A Jun")
    == "[180, 60] -0 +70"
}

test "a sitting is read with the others if the next has more than five minutes unpaid" {
  expect figures("{by_rate}; timer 15:00-15:05 A Jun") == "[150] -5 +0"
  expect figures("{by_rate}; timer 15:00-15:06 A Jun") == "[180] -0 +24"
  expect figures("{by_rate}; paid 13:00 A 20; timer 13:00-14:00 A Jun; timer 15:00-15:30 A Jun")
    == "[150, 60] -30 +0"
}

test "unpaid use after a break doesn't count, and the visit still shares its time" {
  cut_off = "paid 13:00 A 20; timer 13:00-13:57 A Jun; outage 13:57-14:30"
  expect figures("{by_rate}; {cut_off}; timer 15:00-15:30 A Jun") == "[150, 60] -27 +0"
}

test "a customer who steps out during the night can still pay for the next one" {
  night = "paid 22:00 A 80 Night; timer 22:00-5:00 A Jun; date 2027-01-09; timer 5:20-6:00 A Jun"
  expect figures("{night}; paid 5:55 A 80 Night") == "[480, 480] -0 +500"
}

test "a night that was paid for ahead doesn't disturb the sittings that add up" {
  ahead = "paid 22:00 A 80 Night; paid 23:00 A 80 Night; timer 22:00-6:00 A Jun"
  nights =
    [9, 10].map(day => "date 2027-01-{day.zero_pad(2)}; paid 22:00 A 80; timer 22:00-6:00 A Jun")
  expect figures("{ahead}; {nights.join("; ")}") == "[480, 480, 480, 480] -0 +480"
}

type Pause = Int where 0 <= it <= 15

test "a power cut doesn't shorten a night package that's bought within the slack" (pause: Pause) {
  made_up = "paid 21:00 A 20; timer 21:00-22:30 A Jun; outage 21:20-21:50"
  back = time_text(22 * 60 + 30 + pause)
  expect figures("{made_up}; paid {back} A 80 Night; timer {back}-6:00 A Jun")
    == "[60, {480 - pause}] -0 +30"
}

type Tens = Int where 0 <= it <= 8
type Halves = Int where 1 <= it <= 8
type Overrun = Int where -6 <= it <= 6

// Jun comes on five mornings. The expected readings come from files with only some of those.
test "a sitting that adds up is read as if alone, and the others as if it weren't there" (
  mornings: [(Tens, Halves?, Overrun?); 5],
) {
  days = List.filled_by(5, day => {
    (tens, halves, overrun) = mornings[day]
    until = time_text(9 * 60 + 30 * (halves else max(tens, 1)) + (overrun else 0))
    paid = if tens > 0 { "paid 9:00 A {tens * 10}" } else { "" }
    "date 2027-02-0{day + 1}; {paid}; timer 9:00-{until} A Jun"
  })

  alone = days.map(day => only_visit(book_of(day)))
  var expected = List<Text>(), others = List<Text>()
  for i, day in days {
    if alone[i].mismatch() <= 5 and (i == 4 or alone[i + 1].unpaid_minutes() <= 5) {
      expected.append(as_read(book_of(day), alone[i].purchases))
    } else {
      others.push(day)
    }
  }

  rest = book_of(others.join("; "))
  expected.append(as_read(rest, settle_all(rest).purchases))
  book = book_of(days.join("; "))
  expect as_read(book, only_visit(book).purchases).sorted() == expected.sorted()
}

table Habit  | sum: Int | minutes: Int {
  hour       | 20       | 60
  by_rate    | 50       | 150
  promo      | 50       | 180
  half_night | 80       | 240
  mixed      | 80       | 270
}

type Days = Int where 1 <= it <= 23  // These all fall in January.

// Jun comes back day after day, with a few habits, and leaves within five minutes of running out.
test "a regular is owed no more than the minutes that they left, however many days are read" (
  habits: [(Habit, Upto5, Upto3h); 3],
  days: Days,
) {
  var entries = List<Text>(), bought = List<Int>(), left = 0
  for day in 0..days {
    (habit, early, ahead) = habits[day % 3]
    from = day * 1440 + opening - ahead
    entries.push(paid_line(from, :a, "{habit.sum}"))
    entries.push(timer_line(from, from + habit.minutes - early, :a, is_named: true))
    bought.push(habit.minutes)
    left += early
  }

  expect minutes_bought(entries) == bought
  found = only_visit(book_of(entries.join("; ")))
  expect (found.unpaid_minutes(), found.owed_minutes()) == (0, left)
}

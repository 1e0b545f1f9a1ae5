import ./clock
import ./helpers { book_of, visits_in }

// Describes each visit by its seats, with +n for minutes owed and -n for minutes unpaid.
fn chained(lines: Str) -> Text {
  book = book_of(lines)
  descriptions = visits_in(book).map(found => {
    var text = found.sessions.map(session => book.sessions[session].seat).join(">")
    if found.owed_minutes() > 0 { text.add("+{found.owed_minutes()}") }
    if found.unpaid_minutes() > 0 { text.add("-{found.unpaid_minutes()}") }
    text
  })

  descriptions.join(" ")
}

// This customer stops at 9:30, with 30 minutes left.
const half_used = "paid 9:00 A 20; timer 9:00-9:30 A"

test "credit follows a customer to another seat" {
  expect chained("{half_used}; timer 9:32-10:02 B") == "A>B"
  expect chained("{half_used}; timer 9:32-9:47 B; timer 9:50-10:15 C") == "A>B>C-10"
  expect chained("{half_used}; paid 9:32 B 20; timer 9:32-11:02 B") == "A>B"
}

test "the next session starts at most five minutes early, and at most the gap late" {
  expect chained("{half_used}; timer 9:24-9:54 B") == "A+30 B-30"
  expect chained("{half_used}; timer 9:25-9:55 B") == "A>B"
  expect chained("{half_used}; timer 9:40-10:10 B") == "A>B"
  expect chained("{half_used}; timer 9:41-10:11 B") == "A+30 B-30"
}

test "a top-up that's paid early carries over to the restarted timer" {
  expect chained("paid 9:00 A 20; timer 9:00-10:00 A; paid 9:35 A 10; timer 10:03-10:33 A") == "A>A"
}

test "a top-up just as the time runs out continues the visit" {
  hour = "paid 9:00 A 20; timer 9:00-10:00 A"
  expect chained(
    "{hour}; paid 10:00 A 10; timer 10:00-10:30 A; paid 10:30 A 5; timer 10:31-10:40 A"
  ) == "A>A>A+6"
  expect chained("{hour}; paid 10:00 A 10; timer 10:02-10:32 A") == "A A"
  expect chained("{hour}; timer 10:00-10:30 A") == "A A-30"
}

test "a visit that has time left again isn't topped up a second time" {
  brief = "paid 9:00 A 20; timer 9:00-10:00 A; paid 10:00 A 20; timer 10:00-10:01 A"
  expect chained("{brief}; paid 10:01 A 20; timer 10:01-11:04 A") == "A>A+59 A-3"
}

test "credit waits out a power cut of any length" {
  expect chained("{half_used}; outage 9:30-13:00; timer 13:05-13:35 A") == "A>A"
  expect chained("{half_used}; outage 9:30-13:00; timer 13:05-13:35 B") == "A>B"
  expect chained("{half_used}; outage 9:30-13:00; timer 13:05-13:55 A; paid 13:30 A 20") == "A>A+40"
  expect chained("{half_used}; timer 9:38-9:41 B; outage 9:41-13:00; timer 13:05-13:32 B")
    == "A>B>B"
  expect chained("{half_used}; outage 9:30-13:00") == "A+30"
}

test "a promo that's cut off just where the hourly rate would end is still followed" {
  expect chained("paid 9:00 A 50; timer 9:00-11:30 A; outage 11:30-12:00; timer 12:01-12:31 A")
    == "A>A"

  cut_off = "paid 9:00 A 50; timer 9:00-11:30 A; outage 11:30-12:00"
  expect chained("{cut_off}; timer 12:01-12:21 A") == "A>A+10"
  expect chained("{cut_off}; paid 12:01 A 20; timer 12:01-12:51 A") == "A+30 A+10"

  // At the hourly rate, these add up together.
  expect chained("{cut_off}; paid 12:01 A 20; timer 12:01-13:01 A") == "A>A"
}

// This customer is cut off at 21:50, with 10 minutes left.
const cut_short = "paid 21:00 A 20; timer 21:00-21:50 A; outage 21:50-23:00"

test "a night package that's bought in a power cut continues the visit on its seat" {
  sold = each("80 Night", "80")
  expect chained("{cut_short}; paid 22:00 A {sold}; timer 23:04-6:00 A") == "A>A+74"
}

test "a night package is a newcomer's if that doesn't shorten it, or it's on another seat" {
  expect chained("{cut_short}; paid 22:00 A 80 Night; timer 23:00-6:00 A") == "A+10 A+60"
  expect chained("{cut_short}; paid 23:04 A 80 Night; timer 23:04-6:00 A") == "A+10 A"
  expect chained("{cut_short}; paid 22:00 B 80 Night; timer 23:04-6:00 B") == "A+10 B+60"
}

test "credit from before a power cut pays for the few minutes until the night begins" {
  cut_off = "paid 21:00 A 20; timer 21:00-21:20 A; outage 21:20-21:56"
  expect chained("{cut_off}; paid 22:00 A 80; timer 21:56-6:00 A") == "A>A+36"

  // A few minutes too many at the end are no sign that it's the same customer.
  expect chained("{cut_off}; paid 22:00 A 80; timer 22:00-6:04 A") == "A+40 A-4"
}

test "a timer between two power cuts continues the visit, if a top-up was noted then" {
  ran_out = "paid 21:00 A 20; timer 21:00-22:00 A; outage 22:00-22:06; timer 22:06-22:12 A"
  expect chained("{ran_out}; outage 22:12-22:18; paid 22:15 A 80 Night; timer 22:18-6:00 A")
    == "A>A>A+12"
  expect chained(ran_out) == "A A-6"
  expect chained("{ran_out}; outage 22:12-22:18") == "A A-6"
}

test "a night package that's paid late covers the timer before a power cut" {
  name = each("", "Jun")
  timers = "timer 22:00-23:00 A {name}; outage 23:00-23:30; timer 23:30-6:00 A {name}"
  expect chained("{timers}; date 2027-01-09; paid {each("1:00", "6:00")} A 80") == "A>A+30"
}

test "making up for a power cut doesn't shorten the night package that's bought next" {
  name = each("", "Jun")
  made_up = "paid 21:00 A 20; timer 21:00-22:10 A {name}; outage 21:20-21:30"
  expect chained("{made_up}; paid 22:10 A 80; timer 22:10-6:00 A {name}") == "A>A+10"
}

test "a timer isn't chained just so that its package becomes the next night's" {
  first = "paid 5:15 A 80 Night; timer 5:14-5:29 A; outage 5:23-5:57"
  expect chained("{first}; paid 6:03 A 80 Night; timer 5:50-6:05 A") == "A+37 A+7-5"
}

test "a night stays whole if the power comes back for only a few minutes" {
  cuts = "outage 21:30-22:00; outage 22:08-22:30; outage 23:00-23:30"
  timers = "timer 21:00-21:30 A; timer 22:00-22:08 A; timer 22:30-23:00 A; timer 23:30-6:00 A"
  expect chained("{cuts}; paid 21:00 A 20; paid 22:00 A 80 Night; {timers}") == "A+30 A>A>A+52"
}

test "a short timer doesn't shorten a night package" {
  cuts = "outage 21:00-21:30; outage 22:20-23:00; outage 23:08-23:30"
  timers = "timer 20:00-21:00 A; timer 21:30-22:20 A; timer 23:00-23:08 A; timer 23:30-6:00 A"
  expect chained("{cuts}; paid 20:00 A 40; paid 23:00 A 80 Night; {timers}") == "A>A>A>A+92"
}

test "a short timer is followed with no power cut, and on another seat" {
  seat = each("A", "B")
  rest = "timer 13:31-13:39 {seat}; timer 13:40-15:02 {seat}"
  expect chained("paid 13:00 A 40; timer 13:00-13:30 A; {rest}") == "A>{seat}>{seat}"
}

test "a later timer on another seat follows a short one, if the time then adds up better" {
  expect chained("{half_used}; timer 9:30-9:33 A; timer 9:33-10:00 B") == "A>A>B"
  expect chained("{half_used}; timer 9:30-9:38 B; timer 9:38-10:00 A") == "A>B>A"
  expect chained("{half_used}; timer 9:30-9:33 A; timer 9:33-10:03 B") == "A>B A-3"
}

test "a visit resumes after someone else has borrowed its seat for a few minutes" {
  back = "timer 9:39-10:09 A"
  expect chained("{half_used}; paid 9:31 A 2; timer 9:31-9:37 A; {back}") == "A>A A"
  expect chained("{half_used}; timer 9:31-9:37 A Mia; {back}") == "A>A A-6"
}

test "a top-up between two power cuts doesn't split a visit that adds up" {
  paid = "paid 13:00 A 50 Promo; paid 14:30 A 20 Regular; outage 14:00-14:30; outage 15:00-15:30"
  expect chained("{paid}; timer 13:00-14:00 A; timer 14:30-15:00 A; timer 15:30-18:00 A") == "A>A>A"
}

test "paying on leaving after two power cuts doesn't split a visit" {
  paid = "outage 11:00-11:30; outage 12:30-13:00; paid 14:00 A 60"
  expect chained("{paid}; timer 10:00-11:00 A; timer 11:30-12:30 A; timer 13:00-14:00 A") == "A>A>A"
}

test "topping up as the time from before a power cut runs out doesn't split a visit" {
  paid = "outage 14:00-14:30; paid 13:15 A 20; paid 14:45 A 60"
  expect chained("{paid}; timer 13:15-14:00 A; timer 14:30-17:45 A") == "A>A"
}

test "timers that add up apart stay apart, though a power cut comes between them" {
  first = "paid 19:00 A 20; timer 19:00-20:00 A; outage 20:00-20:30"
  expect chained("{first}; paid 20:30 A 20; timer 20:30-21:30 A") == "A A"
}

// Returns the lines for up to four timers of an hour, with these payments and power cuts between.
fn hours_between_cuts(amounts: [Int]) -> Text {
  var lines = "outage 10:00-10:30; outage 11:30-12:00; outage 13:00-13:30"
  for i, amount in amounts {
    from = clock.time_text(9 * 60 + 90 * i)
    lines.add("; timer {from}-{clock.time_text(10 * 60 + 90 * i)} A")
    lines.add("; paid {from} A {amount}")
  }

  lines
}

test "of the runs that add up, the earliest is taken, and no one who adds up apart" {
  expect chained(hours_between_cuts([10, 20, 30, 10])) == "A>A>A A-30"
  expect chained(hours_between_cuts([20, 10, 30, 20])) == "A A>A A"
  expect chained(hours_between_cuts([10, 30, 10, 30])) == "A>A A>A"
}

test "timers that are each a few minutes out are one visit, if that makes it square" {
  expect chained(hours_between_cuts([21, 20, 19])) == "A>A>A"
  expect chained(hours_between_cuts([21, 20, 21])) == "A+3 A A+3"
}

test "a run needs a power cut and at most the gap between its timers, and no name" {
  first = "paid 9:00 A 10; timer 9:00-10:00 A; outage 10:00-10:30; paid 10:45 A 20"
  lines = "{first}; paid 11:45 A 30; timer 11:45-12:45 A"
  expect chained("{lines}; timer 10:40-11:40 A; outage 11:41-11:44") == "A>A>A"
  expect chained("{lines}; timer 10:40-11:40 A") == "A-30 A A+30"
  expect chained("{lines}; timer 10:41-11:41 A; outage 11:41-11:44") == "A-30 A A+30"
  expect chained("{lines}; timer 10:40-11:40 A Mia; outage 11:41-11:44") == "A-30 A A+30"
}

test "a run doesn't take someone else's time that it has no use for" {
  run = "outage 10:30-11:00; timer 10:00-10:30 A; timer 11:00-11:30 A; paid 11:30 A 20"
  seat = each("A", "B")
  expect chained("paid 9:30 {seat} 20; timer 9:30-10:00 {seat}; {run}") == "{seat}+30 A>A"

  // Read at the hourly rate, this promo would be within five minutes of using that time up.
  promo = "outage 7:03-7:04; timer 7:04-7:06 A; outage 7:06-7:07; timer 7:07-10:05 A"
  expect chained("paid 7:00 B 10; timer 7:00-7:03 B; {promo}; paid 7:07 A 50") == "B+27 A>A"
  expect chained("paid 7:00 B 11; timer 7:00-7:03 B; {promo}; paid 7:07 A 50") == "B+30 A>A"
}

test "a run can be the middle of a longer visit" {
  run = "timer 9:32-10:02 A; outage 10:02-10:30; paid 10:30 A 20; timer 10:30-11:00 A"
  expect chained("{half_used}; {run}; timer 11:02-11:32 A") == "A>A>A>A"

  // The hour pays for the minute before the night.
  night = "paid 22:00 A 80 Night; timer 21:59-22:00 A; outage 22:00-22:03; timer 22:03-6:00 A"
  expect chained("paid 21:00 A 20; timer 21:00-21:50 A; outage 21:50-21:59; {night}") == "A>A>A+12"

  // The last two are within a minute of a whole night, but all four add up too.
  hourly = "paid 21:36 A 9; timer 21:36-21:47 A; outage 21:47-21:48; timer 21:48-21:59 A"
  late = "timer 22:00-22:11 A; outage 22:11-22:12; timer 22:12-6:00 A; paid 22:17 A 80 Night"
  expect chained("{hourly}; outage 21:59-22:00; {late}") == "A>A>A>A+3"

  // So are these, but the night begins only when the 33 minutes have run out.
  first = "paid 21:45 A 11; timer 21:45-21:57 A; outage 21:57-21:59; timer 22:00-22:09 A"
  expect chained("{first}; outage 22:10-22:11; timer 22:12-6:00 A; paid 22:18 A 80 Night")
    == "A>A>A+6"
}

test "a new customer doesn't inherit the last one's credit" {
  expect chained("{half_used}; paid 9:32 A 20; timer 9:32-10:32 A") == "A+30 A"
  expect chained("{half_used}; paid 9:32 A 20; timer 9:32-10:35 A") == "A+30 A-3"
  expect chained("{half_used}; paid 9:32 B 20; timer 9:32-10:50 B") == "A+30 B-18"
}

test "unpaid use isn't hidden by a few spare minutes, or by the next customer's payment" {
  expect chained("paid 9:00 A 20; timer 9:00-9:57 A; timer 10:00-11:00 B") == "A+3 B-60"
  expect chained("timer 9:00-9:30 A; paid 9:32 A 20; timer 9:32-10:12 A") == "A-30 A+20"
  expect chained("timer 9:00-9:30 A; paid 9:32 B 20; timer 9:32-10:02 B") == "A-30 B+30"
}

test "a late payment settles the session before it, if the time then adds up" {
  expect chained("timer 9:00-9:30 A; paid 9:32 A 20; timer 9:32-10:02 A") == "A>A"
  expect chained("timer 9:00-10:00 A; paid 10:02 A 20; timer 10:03-11:03 A; paid 11:03 A 20")
    == "A>A"
}

test "one customer's credit goes to only one session, which is the best fit" {
  expect chained("{half_used}; timer 9:31-9:46 B; timer 9:33-10:03 C") == "A>C B-15"
}

test "after a power cut, whoever returns to their seat keeps their credit" {
  expect chained("{half_used}; outage 9:30-10:00; timer 10:01-10:31 B; timer 10:05-10:20 A")
    == "A>A+15 B-30"
}

test "two customers swap seats" {
  other = "paid 9:01 B 30; timer 9:01-9:30 B"
  expect chained("{half_used}; {other}; timer 9:31-10:32 A; timer 9:31-10:01 B") == "A>B B>A"
}

test "night credit doesn't follow a customer into the day" {
  expect chained("paid 1:00 A 80 Night; timer 1:00-5:00 A; outage 5:00-7:00; timer 7:00-8:00 B")
    == "A+60 B-60"
}

test "a payment with no session is a visit of its own" {
  expect chained("{half_used}; paid 8:00 Z 10") == "+30 A+30"
}

test "a name carries credit to another day, and shares it between computers" {
  jun = "{half_used} Jun"
  expect chained("{jun}; date 2027-01-09; timer 15:00-15:20 B jun") == "A>B+10"
  expect chained("{jun}; timer 9:00-9:45 B Jun") == "A>B-15"
}

test "a named session is never chained by a guess" {
  expect chained("{half_used} Jun; timer 9:32-10:02 B") == "A+30 B-30"
  expect chained("{half_used}; timer 9:32-10:02 B Mia") == "A+30 B-30"
  expect chained("{half_used}; timer 9:32-9:50 B; timer 9:33-10:03 C Mia") == "A>B+12 C-30"
}

test "a named customer's days away run from their last timer's end to their next one's start" {
  next = "keep 1; date 2027-01-10; timer 23:50-0:10 C Jun"
  expect chained("paid 23:00 A 40; timer 23:00-23:59 A Jun; {next}") == "A+61 C-20"
  expect chained("paid 23:00 A 40; timer 23:00-24:00 A Jun; {next}") == "A>C+40"

  // The timer that ends last needn't be the one that starts last.
  expect chained("paid 23:00 A 40; timer 23:00-24:00 A Jun; timer 23:10-23:20 B Jun; {next}")
    == "A>B>C+30"
}

test "an owed line counts as being seen, and a power cut doesn't stop the days" {
  visits = "keep 1; paid 9:00 A 20; timer 9:00-9:30 A Jun; date 2027-01-10; timer 9:00-9:30 B Jun"
  expect chained("{visits}; owed 2027-01-09 12:00 C 5m any Jun") == "A>B+5"
  expect chained("{visits}; date 2027-01-09; outage 0:00-24:00") == "A+30 B-30"
}

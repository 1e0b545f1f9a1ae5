import ./helpers { book_of, report_for }
import ./parse { Source }

// Returns the report with single spaces between the columns.
fn report_of(book: Book) -> Text {
  report_for(book).lines().map(line => line.words().list().join(" ")).join("\n")
}

test "a day with no business" {
  text = report_of(book_of(""))
  expect text.starts_with("VISITS\nNone\n\nUNPAID USE\nNone\n\nTIME STILL OWED\nNone\n")
  expect text.ends_with("Total 0 0.00 0m")
}

test "cash and unpaid use outside the shifts have their own row" {
  text = report_of(book_of("shift 8:00-16:00 Ana; paid 6:00 A 12.50; timer 15:50-16:20 B"))
  expect text.ends_with("Ana 0 0.00 10m\nOutside any shift 1 12.50 20m\nTotal 1 12.50 30m")
}

test "night minutes and other minutes are owed separately, under the customer's name" {
  text = report_of(book_of("paid 22:00 A 100 Night; timer 22:00-23:00 A Jun"))
  expect text.contains("1 Jun 2027-01-08 23:00 A 7h 22:00-06:00 only\n")
  expect text.contains("1 Jun 2027-01-08 23:00 A 1h any time\nTotal 8h\n")
}

test "with no hourly rate, an odd payment buys nothing but is still cash" {
  text = "package Promo 50 3h\ndate 2027-01-08\npaid 9:00 A 20\ntimer 9:00-10:00 A"
  printed = report_of(parse.read_book([Source { name: "f", text }]))
  expect printed.contains("paid 20.00, which fits no price")
  expect printed.contains("1 20.00 for A at 2027-01-08 09:00 fits no price.")
  expect printed.contains("A 1h -\nTotal 1h -\n")
  expect printed.ends_with("Total 1 20.00 1h")
}

test "a name can't send codes to the terminal" {
  expect not report_of(book_of("timer 9:00-10:00 A\u{1b}[2J B\u{1b}[2J")).contains("\u{1b}")
}

test "a short power cut before a night package doesn't shrink it" {
  timers = each("timer 21:00-6:00 A", "timer 21:00-21:20 A; timer 21:30-6:00 A")
  text = report_of(book_of("paid 21:00 A 20; paid 22:00 A 80; {timers}; outage 21:20-21:30"))
  expect text.contains("paid 80.00 for Night 8h (or Regular 4h, or Promo 3h + Regular 1h30m)\n")
  expect text.contains("1 2027-01-09 06:00 A 10m any time\nTotal 10m\n")
}

test "a power cut as a night package begins is owed for night hours" {
  timer = each("timer 22:00-6:00 A", "timer 22:10-6:00 A")
  text = report_of(book_of("paid 22:00 A 80 Night; {timer}; outage 22:00-22:10"))
  expect text.contains("paid 80.00 for Night 8h\n")
  expect text.contains("1 2027-01-09 06:00 A 10m 22:00-06:00 only\nTotal 10m\n")
}

test "a customer who simply starts late gets what's left of the night" {
  text = report_of(book_of("paid 22:00 A 80 Night; timer 22:10-6:00 A; outage 20:30-21:00"))
  expect text.contains("paid 80.00 for Night 7h50m\n")
  expect text.contains("TIME STILL OWED\nNone\n")
}

test "a session that a power cut ended isn't taken to have run out" {
  night =
    report_of(book_of("paid 22:00 A 80; timer 22:00-2:00 A; date 2027-01-09; outage 2:00-7:00"))
  expect night.contains("paid 80.00 for Night 8h (or Regular 4h, or Promo 3h + Regular 1h30m)\n")
  expect night.contains("1 2027-01-09 02:00 A 4h 22:00-06:00 only\nTotal 4h\n")

  promo = report_of(book_of("paid 10:00 A 50; timer 10:00-12:30 A; outage 12:35-17:00"))
  expect promo.contains("paid 50.00 for Promo 3h (or Regular 2h30m)\n")
  expect promo.contains("1 2027-01-08 12:30 A 30m any time\nTotal 30m\n")
}

test "a session that ended six minutes before a power cut ran out" {
  text =
    report_of(book_of("paid 22:00 A 80; timer 22:00-2:00 A; date 2027-01-09; outage 2:06-7:00"))
  expect text.contains("paid 80.00 for Regular 4h (or Promo 3h + Regular 1h30m, or Night 8h)\n")
  expect text.contains("TIME STILL OWED\nNone\n")
}

test "a price that the notebook names wins, even when a power cut ends the session" {
  text = report_of(book_of("paid 10:00 A 50 Regular; timer 10:00-12:30 A; outage 12:30-17:00"))
  expect text.contains("paid 50.00 for Regular 2h30m\n")
  expect text.contains("TIME STILL OWED\nNone\n")
}

const two_all_night = "timer 22:00-6:00 A Jun; timer 22:00-6:00 B Jun"

test "one payment buys the night for two friends" {
  text = report_of(book_of("paid 22:00 A 160; {two_all_night}"))
  expect text.contains("paid 160.00 for Night 16h (or Regular 8h, or Promo 9h + Regular 30m)\n")
  expect text.contains("= nothing unpaid or owed\n")
  expect text.ends_with("Total 1 160.00 0m")
}

test "two friends who start late each get the rest of the night, and are each owed a power cut" {
  timers = "timer 23:00-6:00 A Jun; timer 23:00-6:00 B Jun"
  text = report_of(book_of("paid 23:00 A 160 Night; {timers}; date 2027-01-09; outage 1:00-1:30"))
  expect text.contains("paid 160.00 for Night 14h\n")
  expect text.contains("1 Jun 2027-01-09 06:00 A 1h 22:00-06:00 only\nTotal 1h\n")
}

test "what's left after a night for each friend goes on another price" {
  text = report_of(book_of("paid 22:00 A 240; {two_all_night}"))
  expect text.contains("for Night 16h + Regular 4h (or Regular 12h, or Promo 12h + Regular 2h)\n")
  expect text.contains("1 Jun 2027-01-09 06:00 A 4h any time\nTotal 4h\n")
}

test "timers that overlap by five minutes are one computer's" {
  timers = "timer 22:00-2:05 A Jun; date 2027-01-09; timer 2:00-6:00 B Jun"
  text = report_of(book_of("paid 22:00 A 160 Night; {timers}"))
  expect text.contains("paid 160.00 for Night 8h + Regular 4h\n")
  expect text.contains("1 Jun 2027-01-09 06:00 B 3h55m any time\nTotal 3h55m\n")
}

test "time that's owed for a cut is still owed when the customer comes back" {
  night = "paid 22:00 A 80; timer 22:00-2:00 A Jun; date 2027-01-09; outage 2:00-7:00"
  text = report_of(book_of("{night}; paid 15:00 B 20; timer 15:00-16:00 B Jun"))
  expect text.contains("paid 80.00 for Night 8h (or Regular 4h, or Promo 3h + Regular 1h30m)\n")
  expect text.contains("paid 20.00 for Regular 1h\n")
  expect text.contains("1 Jun 2027-01-09 16:00 B 4h 22:00-06:00 only\nTotal 4h\n")

  again = report_of(book_of("{night}; paid 22:00 B 80; timer 22:00-6:00 B Jun"))
  expect again.count("paid 80.00 for Night 8h (or Regular 4h, or Promo 3h + Regular 1h30m)\n") == 2
  expect again.contains("1 Jun 2027-01-10 06:00 B 4h 22:00-06:00 only\nTotal 4h\n")
}

test "an overrun on the next day doesn't change what was bought before the cut" {
  night = "paid 22:00 A 80; timer 22:00-1:00 A Jun; date 2027-01-09; outage 1:00-7:00"
  text = report_of(book_of("{night}; paid 15:00 B 20; timer 15:00-16:03 B Jun"))
  expect text.contains("paid 80.00 for Night 8h (or Regular 4h, or Promo 3h + Regular 1h30m)\n")
  expect text.contains("= 3m unpaid, 5h owed\n")
  expect text.contains("1 Jun 2027-01-09 16:00-16:03 B 3m 1.00\nTotal 3m 1.00\n")
}

test "a promo that's cut off stays one if the customer is back a minute after the gap" {
  promo = "paid 10:00 A 50; timer 10:00-11:00 A Jun; outage 11:00-12:00"
  text = report_of(book_of("{promo}; timer 12:11-13:41 A Jun"))
  expect text.contains("paid 50.00 for Promo 3h (or Regular 2h30m)\n")
  expect text.contains("1 Jun 2027-01-08 13:41 A 30m any time\nTotal 30m\n")

  in_time = report_of(book_of("{promo}; timer 12:10-13:40 A Jun"))
  expect in_time.contains("paid 50.00 for Regular 2h30m (or Promo 3h)\n")
}

test "friends who paid by the hour first get the night from when that runs out" {
  hour = "paid 21:00 A 40; timer 21:00-6:00 A Jun; timer 21:00-6:00 B Jun"
  late = report_of(book_of("{hour}; paid {each("22:10", "23:00")} {each("A", "B")} 160"))
  expect late.contains("paid 160.00 for Night 16h ") and late.contains("= nothing unpaid or owed\n")
}

test "a power cut in the hour that friends paid for first doesn't shorten their night" {
  hour = "paid 21:00 A 40; timer 21:00-6:00 A Jun; timer 21:00-6:00 B Jun; outage 21:20-21:30"
  text = report_of(book_of("{hour}; paid 22:10 A 160"))
  expect text.contains("paid 160.00 for Night 16h ") and text.contains("= 20m owed\n")
}

const night_owed = "owed 2027-01-08 2:00 PC1 4h 22:00-06:00 Jun"

test "brought time pays for a later day's use, in its hours, and isn't cash" {
  text = report_of(book_of("{night_owed}; timer 21:30-0:30 PC4 Jun"))
  expect text.contains("1 Jun 2027-01-08 02:00 PC1 brought 4h, 22:00-06:00 only\n")
  expect text.contains("2027-01-08 21:30-00:30 PC4 used 3h\n= 30m unpaid, 1h30m owed\n")
  expect text.contains("1 Jun 2027-01-09 00:30 PC4 1h30m 22:00-06:00 only\nTotal 1h30m\n")
  expect text.ends_with("Total 0 0.00 30m")
}

test "brought time makes a visit of its own, and pays for nobody else" {
  text = report_of(book_of("{night_owed}; timer 2:00-3:00 PC1 {each("Mia", "")}"))
  expect text.contains("Jun 2027-01-08 02:00 PC1 brought 4h, 22:00-06:00 only\n= 4h owed\n")
  expect text.contains("Jun 2027-01-08 02:00 PC1 4h 22:00-06:00 only\nTotal 4h\n")
  expect text.contains("used 1h\n= 1h unpaid\n") and text.contains("TO CHECK\nNone\n")
}

test "brought time comes before the payments and timers of its minute" {
  text =
    report_of(book_of("timer 9:00-10:00 A Jun; paid 9:00 A 20; owed 2027-01-08 9:00 B 5m any Jun"))
  expect text.contains("""
    1 Jun 2027-01-08 09:00 B brought 5m
    2027-01-08 09:00 A paid 20.00 for Regular 1h
    2027-01-08 09:00-10:00 A used 1h
    = 5m owed
    """)
}

test "an owed line after the last timer is where the customer was last seen" {
  text = report_of(book_of("timer 9:00-9:20 A Jun; owed 2027-01-08 12:00 B 1h any Jun"))
  expect text.contains("1 Jun 2027-01-08 12:00 B 40m any time\nTotal 40m\n")

  tie = report_of(book_of("timer 9:00-9:20 A Jun; owed 2027-01-08 9:20 B 1h any Jun"))
  expect tie.contains("1 Jun 2027-01-08 09:20 A 40m any time\nTotal 40m\n")
}

test "brought time doesn't make another price add up, or delay a night package" {
  hour = "owed 2027-01-07 12:00 B 1h any Jun"
  promo = report_of(book_of("{hour}; paid 9:00 A 50; timer 9:00-12:30 A Jun"))
  expect promo.contains("paid 50.00 for Promo 3h (or") and promo.contains("= 30m owed\n")

  night = report_of(book_of("{hour}; paid 23:00 A 80 Night; timer 22:00-6:00 A Jun"))
  expect night.contains("paid 80.00 for Night 8h\n")
    and night.contains(" A 1h any time\nTotal 1h\n")
}

const half_left = "paid 9:00 A 20; timer 9:00-9:30 A"

test "time lapses once a timer ends, a payment is noted or an owed line falls past its keeping" {
  later = each(
    "date 2027-01-10; timer 23:00-24:00 B",
    "date 2027-01-11; paid 0:00 B 5",
    "owed 2027-01-11 0:00 B 5m any Mia",
  )

  text = report_of(book_of("keep 2; {half_left}; {later}"))
  expect text.contains("used 30m\n= 30m lapsed\n")
  expect text.contains("""
    TIME LAPSED
    Visit Last seen Seat Time Valid
    1 2027-01-08 09:30 A 30m any time
    Total 30m

    TO CHECK
    """)
  expect text.count("09:30 A 30m any time") == 1
  expect not report_of(book_of("{half_left}; {later}")).lower_ascii().contains("lapsed")
}

test "time is owed to the end of its last day, and shifts and outages don't move the closing date" {
  later =
    "date 2027-01-10; timer 23:00-23:59 B; date 2027-01-20; shift 8:00-9:00 Ana; outage 8:00-9:00"
  text = report_of(book_of("keep 2; {half_left}; {later}"))
  expect text.contains("1 2027-01-08 09:30 A 30m any time\nTotal 30m\n\nTIME LAPSED\nNone\n")
}

test "only time that's left lapses" {
  old_visits = "paid 9:00 A 20; timer 9:00-10:00 A; paid 21:30 B 80 Night; timer 21:30-23:00 B"
  text = report_of(book_of("keep 1; {old_visits}; date 2027-01-10; paid 9:00 C 5"))
  expect text.contains("= nothing unpaid or owed\n") and text.contains("= 30m unpaid, 7h lapsed\n")
}

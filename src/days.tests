// Generates crowded, untidy days, and checks the rules on all that's made of them.
import ./drawn { Length, Offset, Wait }
import ./helpers { book_of, visits_in }
import ./printed { minutes_listed, minutes_of, printed_visits, report_of, rows_of }
import ./typing { Seat, Sum, outage_line, paid_line, start_time, timer_line }

// A timer starts `wait` minutes after the last one on its seat, and is paid for at an offset.
type Timer { seat: Seat, wait: Wait, length: Length, paid: (Offset, Sum)?, is_jun: Bool }
type Day { timers: List<Timer>, cuts: List<(Length, Length)> }

// Returns the start and the end of each timer, in minutes since the first midnight.
fn Day.spans(self, start: Int) -> List<(Int, Int)> {
  var spans = List<(Int, Int)>(), free_at = [start; 3]
  for timer in @timers.first_items(40) {
    from = free_at[Int(timer.seat)] + timer.wait
    free_at[Int(timer.seat)] = from + timer.length
    spans.push((from, from + timer.length))
  }

  spans
}

fn Day.outages(self, start: Int) -> List<(Int, Int)> {
  var outages = List<(Int, Int)>(), power_back = start
  for (wait, length) in @cuts.first_items(5) {
    outages.push((power_back + wait, power_back + wait + length))
    power_back += wait + length
  }

  outages
}

// Each entry has its own date, so that they can go in any order.
fn Day.entries(self, start: Int) -> List<Text> {
  var entries = List<Text>()
  for i, (from, until) in @spans(start) {
    timer = @timers[i]
    entries.push(timer_line(from, until, timer.seat, timer.is_jun))
    if timer.paid is some((offset, sum)) {
      entries.push(paid_line(from + offset, timer.seat, sum.text()))
    }
  }

  for (from, until) in @outages(start) { entries.push(outage_line(from, until - from)) }
  entries
}

test "each payment and each session is in exactly one visit" (day: Day, is_evening: Bool) {
  book = book_of(day.entries(start_time(is_evening)).join("; "))
  visits = visits_in(book)
  payments = visits.flat_map(found => found.purchases.map(purchase => purchase.payment))
  expect payments.sorted() == List.filled_by(book.payments.size, at => at)
  sessions = visits.flat_map(found => copy found.sessions)
  expect sessions.sorted() == List.filled_by(book.sessions.size, at => at)
}

test "time spent is the powered time that isn't unpaid, and night time is spent at night" (
  day: Day,
  is_evening: Bool,
) {
  book = book_of(day.entries(start_time(is_evening)).join("; "))
  for found in visits_in(book) {
    var covered = 0, covered_at_night = 0, unpaid = 0
    for session in found.sessions {
      span = book.sessions[session].span
      for at in span.from..span.until {
        if book.outages.any(cut => cut.from <= at < cut.until) { continue }
        if found.unpaid.any(
          use => use.session == session and use.span.from <= at < use.span.until
        ) {
          unpaid += 1
          continue
        }

        covered += 1
        if at % 1440 >= 22 * 60 or at % 1440 < 6 * 60 { covered_at_night += 1 }
      }
    }

    var spent = 0, night_spent = 0
    for purchase in found.purchases {
      for i, part in purchase.reading.parts {
        spent += part.credit.minutes - purchase.left[i]
        if book.offers[part.offer].name == "Night" {
          night_spent += part.credit.minutes - purchase.left[i]
        }
      }
    }

    expect spent == covered and unpaid == found.unpaid_minutes()
    expect night_spent <= covered_at_night
    expect found.owed_by_hours().values().sum() == found.owed_minutes()
    expect unpaid == 0 or not found.owed_by_hours().has(none)
  }
}

test "the order of the lines doesn't change the report" (day: Day, is_evening: Bool) {
  entries = day.entries(start_time(is_evening))
  expect report_of(entries) == report_of(entries.reversed())
}

test "the report's total is the notebook's" (day: Day) {
  amounts = day.timers.first_items(40).filter_map(timer => timer.paid?.1.amount)
  entries = day.entries(start_time(true)) + ["date 2027-01-08; shift 21:30-23:00 Ana"]
  text = report_of(entries)
  total = text.lines().last() else panic("there's a report")
  expect total.words().list()[..3].join(" ") == "Total {amounts.size} {amounts.sum()}.00"
}

test "the printed minutes add up, and are the same in every table" (day: Day, is_evening: Bool) {
  start = start_time(is_evening)
  text = report_of(day.entries(start))
  visits = printed_visits(text)
  for i, found in visits {
    expect found.bought - found.owed == found.used - found.unpaid
    expect minutes_listed(text, "UNPAID USE", "{i + 1}") == found.unpaid
    expect minutes_listed(text, "TIME STILL OWED", "{i + 1}") == found.owed
  }

  expect minutes_listed(text, "UNPAID USE", "Total") == visits.sum(found => found.unpaid)
  expect minutes_listed(text, "CASH EXPECTED", "Total") == visits.sum(found => found.unpaid)
  expect minutes_listed(text, "TIME STILL OWED", "Total") == visits.sum(found => found.owed)

  var powered = 0
  outages = day.outages(start)
  for (from, until) in day.spans(start) {
    for at in from..until {
      if not outages.any(cut => cut.0 <= at < cut.1) { powered += 1 }
    }
  }

  expect visits.sum(found => found.used) == powered
}

// Returns who a minute is put down to, if Ana is on until 22:00 and Ben after that.
fn attendant_at(at: Int, first: Int, last: Int) -> Str {
  if at < first or at > last { "shift" } else if at < 22 * 60 { "Ana" } else { "Ben" }
}

test "each shift's printed row has its own cash and unpaid use" (day: Day) {
  start = start_time(true)
  shifts: List<Text> = ["date 2027-01-08; shift 21:20-22:00 Ana; shift 22:00-22:30 Ben"]
  text = report_of(day.entries(start) + shifts)
  book = book_of((day.entries(start) + shifts).join("; "))
  midnight = book.shifts[1].span.from - 22 * 60

  // The last of these is how "Outside any shift" ends. Only a payment is allowed the slack.
  for name in ["Ana", "Ben", "shift"] {
    var count = 0, cash = 0, unpaid = 0
    for i, (from, _) in day.spans(start) {
      if day.timers[i].paid is some((offset, sum))
          and attendant_at(from + offset, 21 * 60 + 5, 22 * 60 + 45) == name {
        count += 1
        cash += sum.amount
      }
    }

    for use in visits_in(book).flat_map(found => copy found.unpaid) {
      for at in use.span.from..use.span.until {
        if attendant_at(at - midnight, 21 * 60 + 20, 22 * 60 + 29) == name { unpaid += 1 }
      }
    }

    if rows_of(text, "CASH EXPECTED").first_where(row => row[2] == name) is some(row) {
      expect (row[3], row[4], minutes_of(row[5])) == ("{count}", "{cash}.00", unpaid)
    } else {
      expect name == "shift" and count == 0 and unpaid == 0
    }
  }
}

test "a span's powered minutes are those of the clock that stops for power cuts" (day: Day) {
  book = book_of(day.entries(start_time(true)).join("; "))
  for span in book.sessions.map(session => session.span) + book.outages {
    expect book.powered_minutes(span)
      == book.powered_time(span.until) - book.powered_time(span.from)
  }
}

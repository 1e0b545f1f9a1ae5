// Generates weeks with owed lines, and checks what's brought, lapsed, carried and folded.
import ./carry
import ./clock { time_text }
import ./drawn { Length, Upto3h }
import ./helpers { as_read, book_of, purchases_in, visits_in }
import ./lapse
import ./printed { Printed, cents_of, minutes_listed, printed_visits, report_of, rows_of }
import ./typing { Sum, date_line, opening, outage_line, range_text }

type Keep = Int where 1 <= it <= 3
type Weekday = Int where 0 <= it <= 6
type Customer = Int where 0 <= it <= 2

const customers: List<Text> = ["Jun", "Mia", ""]

table Valid | word: Str {
  always    | "any"
  night     | "22:00-06:00"
  evening   | "18:00-23:30"
}

// Something that happens late on one day of a week, or just after that midnight.
type Happening { day: Weekday, late: Upto3h, customer: Customer, length: Length, what: What }
type What = timer(paid: Sum?) | owed(Valid) | stray_payment(Sum)

fn Happening.from(self) -> Int { @day * 1440 + 21 * 60 + 30 + @late }

fn Happening.until(self) -> Int {
  @from() + if @what is :timer(_) { @length } else { 0 }
}

// An owed line needs a name.
fn Happening.name(self) -> Str {
  match @what {
    :timer(_) => customers[@customer]
    :owed(_) => customers[@customer % 2]
    :stray_payment(_) => ""
  }
}

type Week { happenings: List<Happening>, cuts: [(Upto3h, Length)?; 7] }

fn Week.listed(self) -> [Happening] { @happenings.first_items(20) }

// Each happening has a seat of its own.
fn Week.entries(self, keep: Keep?) -> List<Text> {
  var entries = List<Text>()
  if keep is some(days) { entries.push("keep {days}") }
  for i, each in @listed() {
    (date, time) = (date_line(each.from()), time_text(each.from()))
    match each.what {
      :timer(paid) => {
        entries.push("{date}; timer {range_text(each.from(), each.until())} #{i} {each.name()}")
        if paid is some(sum) { entries.push("{date}; paid {time} #{i} {sum.text()}") }
      }
      :owed(valid) => {
        day = date.trim_prefix("date ")
        entries.push("owed {day} {time} #{i} {each.length}m {valid.word} {each.name()}")
      }
      :stray_payment(sum) => entries.push("{date}; paid {time} #{i} {sum.text()}")
    }
  }

  for day, cut in @cuts {
    if cut is some((late, length)) {
      entries.push(outage_line(day * 1440 + opening + late, length))
    }
  }

  entries
}

test "every printed minute that's brought or bought is used, lapsed or still owed" (
  week: Week,
  keep: Keep,
) {
  text = report_of(week.entries(keep))
  visits = printed_visits(text)
  for i, found in visits {
    expect found.brought + found.bought == found.used - found.unpaid + found.lapsed + found.owed
    expect minutes_listed(text, "TIME STILL OWED", "{i + 1}") == found.owed
    expect minutes_listed(text, "TIME LAPSED", "{i + 1}") == found.lapsed
  }

  expect minutes_listed(text, "TIME STILL OWED", "Total") == visits.sum(found => found.owed)
  expect minutes_listed(text, "TIME LAPSED", "Total") == visits.sum(found => found.lapsed)
  expect visits.sum(found => found.brought)
    == week.listed().sum(each => if each.what is :owed(_) { each.length } else { 0 })
}

// Whether a customer was seen on any of the `keep` days before this one.
fn Week.is_remembered(self, name: Str, day: Int, keep: Keep) -> Bool {
  @listed().any(
    each => each.name() == name and each.from() / 1440 < day and each.until() / 1440 >= day - keep
  )
}

test "a name's records share a visit unless the customer was forgotten, and old visits lapse" (
  week: Week,
  keep: Keep,
) {
  book = book_of(week.entries(keep).join("; "))
  visits = visits_in(book)
  var visit_of = Map<Text, Size>()
  for index, found in visits {
    for at in found.sessions { visit_of[book.sessions[at].seat] = index }
    for each in found.brought { visit_of[book.owed_lines[each.line].seat] = index }
    for each in found.purchases { visit_of[book.payments[each.payment].seat] = index }
  }

  var last_days = List.filled(visits.size, 0)
  for i, first in week.listed() {
    edit last_day = last_days[visit_of["#{i}"]]
    last_day = max(last_day, first.until() / 1440)
    for j, second in week.listed() {
      if first.name().is_empty() or first.from() > second.from() { continue }
      var is_one_visit = first.name() == second.name()
      for day in first.from() / 1440 + 1..=second.from() / 1440 {
        if not week.is_remembered(first.name(), day, keep) { is_one_visit = false }
      }

      expect (visit_of["#{i}"] == visit_of["#{j}"]) == is_one_visit
    }
  }

  expect lapse.standings(book, visits).map(standing => standing is :lapsed)
    == last_days.map(day => week.listed().any(each => each.until() / 1440 > day + keep))
}

test "owed lines change no payment's reading" (week: Week) {
  entries = week.entries(none)
  with_owed = book_of(entries.join("; "))
  without = book_of(entries.filter(entry => not entry.starts_with("owed")).join("; "))
  expect as_read(with_owed, purchases_in(with_owed)).sorted()
    == as_read(without, purchases_in(without)).sorted()
}

// Returns the rows of TIME STILL OWED that have a name, without their visits' numbers.
fn owed_to_names(text: Str) -> List<Text> {
  rows = rows_of(text, "TIME STILL OWED").filter(row => customers.has(row[1]))
  rows.map(row => row[1..].join(" ")).sorted()
}

test "a carry file gives each named customer just what they were still owed" (
  week: Week,
  keep: Keep?,
) {
  book = book_of(week.entries(keep).join("; "))
  before = report_of(week.entries(keep))
  carried = carry.carry_text(book, visits_in(book), small: 0)
  after = report_of([keep.map(days => "keep {days}") else "", carried])
  expect owed_to_names(after) == owed_to_names(before)
  expect printed_visits(after)
    .all(found => found == Printed { brought: found.owed, owed: found.owed })
  expect carried.lines().size == rows_of(before, "TIME STILL OWED").count(row => row[0] != "Total")
}

// Works out a section's folded rows from those that are printed without --small.
fn folded_by_hand(plain: Str, title: Str, small: Int) -> List<List<Text>> {
  var rows = List<List<Text>>(), labels = Set<Text>(), cents = 0
  for row in rows_of(plain, title) {
    if row[0] != "Total" and minutes_listed(plain, title, row[0]) <= small {
      labels.add(row[0])
      if title == "UNPAID USE" { cents += cents_of(row) }
    } else {
      rows.push(row)
    }
  }

  if labels.is_empty() { return rows }
  minutes = labels.keys().sum(label => minutes_listed(plain, title, label))
  var summary: List<Text> = ["Small", "({labels.size})", clock.length_text(minutes)]
  if title == "UNPAID USE" { summary.push("{cents / 100}.{(cents % 100).zero_pad(2)}") }
  rows.insert(rows.size - 1, summary)
  rows
}

type SmallLimit = Int where 0 <= it <= 180

test "--small folds just the small visits, and what's printed adds up to the same totals" (
  week: Week,
  keep: Keep,
  small: SmallLimit,
) {
  plain = report_of(week.entries(keep))
  text = report_of(week.entries(keep), small)
  expect not plain.contains("Small")
  for title in ["UNPAID USE", "TIME STILL OWED", "TIME LAPSED"] {
    expect rows_of(text, title) == folded_by_hand(plain, title, small)

    labels = Set.of(rows_of(text, title).map(row => row[0])).keys()
    expect labels.filter(label => label != "Total").sum(label => minutes_listed(text, title, label))
      == minutes_listed(plain, title, "Total")
  }

  for title in ["VISITS", "TO CHECK", "CASH EXPECTED"] {
    expect rows_of(text, title) == rows_of(plain, title)
  }
}

test "with --small, a carry file has every name's lines, and a comment for each other row shown" (
  week: Week,
  keep: Keep?,
  small: SmallLimit,
) {
  book = book_of(week.entries(keep).join("; "))
  visits = visits_in(book)
  plain = report_of(week.entries(keep))
  owed = rows_of(plain, "TIME STILL OWED")
  shown = rows_of(report_of(week.entries(keep), small), "TIME STILL OWED")
  var expected = ""
  for i, line in carry.carry_text(book, visits, small: 0).lines() {
    if not line.starts_with("#") or shown.has(owed[i]) { expected.add("{line}\n") }
  }

  carried = carry.carry_text(book, visits, small)
  expect carried == expected
  after = report_of([keep.map(days => "keep {days}") else "", carried])
  expect owed_to_names(after) == owed_to_names(plain)
}

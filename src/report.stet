// Writes the closing report.
import unicode { Align }
import ./book { Book, Session }
import ./clock { Minute, date_time_text, length_text }
import ./doubts { Doubt }
import ./folding { Folded }
import ./lapse { Standing, TimeLeft }
import ./prices { Money, Reading }
import ./shifts
import ./visit { Purchase, UnpaidUse, Visit }

// Every name that the owner typed goes through a table, which makes it safe for a terminal.
fn section(title: Str, headings: [Text], rows: [List<Text>], alignments: [Align] = []) -> Text {
  if rows.is_empty() { return "{title}\n  None\n" }
  var all_rows = copy rows
  all_rows.insert(0, copy headings)
  lines = unicode.format_table(all_rows, alignments)
  "{title}\n" + lines.lines().map(line => "  {line}\n").join("")
}

// A visit's number, and its customer's name if there is one.
fn visit_label(book: Book, found: Visit, index: Int) -> Text {
  if found.customer(book) is some(name) { "{index + 1} {name}" } else { "{index + 1}" }
}

fn reading_text(book: Book, reading: Reading) -> Text {
  parts = reading.parts.map(part => {
    "{book.offers[part.offer].name} {length_text(part.credit.minutes)}"
  })

  parts.join(" + ")
}

fn purchase_text(book: Book, purchase: Purchase) -> Text {
  paid = "paid {book.payments[purchase.payment].amount}"
  if purchase.reading.parts.is_empty() { return "{paid}, which fits no price" }
  sold = "{paid} for {reading_text(book, purchase.reading)}"
  if purchase.others.is_empty() { return sold }
  "{sold} (or {purchase.others.map(other => reading_text(book, other)).join(", or ")})"
}

fn session_text(book: Book, session: Session, before: read Session?) -> Text {
  used = book.powered_minutes(session.span)
  var text = "used {length_text(used)}"
  if used < session.span.size() {
    text.add(", not counting {length_text(session.span.size() - used)} without power")
  }

  earlier = before else return text
  if session.customer is not none { return text }
  text.add(if earlier.seat == session.seat { ", resumed" } else { ", moved from {earlier.seat}" })
  if book.has_outage_between(earlier, session) { text.add(" after a power cut") }
  text
}

fn balance_text(found: Visit, standing: Standing) -> Text {
  var parts = List<Text>()
  if found.unpaid_minutes() > 0 { parts.push("{length_text(found.unpaid_minutes())} unpaid") }
  if found.owed_minutes() > 0 {
    parts.push("{length_text(found.owed_minutes())} {standing.name}")
  }

  if parts.is_empty() { "= nothing unpaid or owed" } else { "= {parts.join(", ")}" }
}

type Event { at: Minute, when: Text, seat: Str, what: Text }

fn events_of(book: Book, found: Visit) -> List<Event> {
  var events = List<Event>()
  for brought in found.brought {
    line = book.owed_lines[brought.line]
    limit = line.credit.hours.map(hours => ", {hours} only") else ""
    what = "brought {length_text(line.credit.minutes)}{limit}"
    events.push(Event { at: line.at, when: date_time_text(line.at), seat: line.seat, what })
  }

  for purchase in found.purchases {
    payment = book.payments[purchase.payment]
    what = purchase_text(book, purchase)
    events.push(Event {
      at: payment.at,
      when: date_time_text(payment.at),
      seat: payment.seat,
      what,
    })
  }

  for i, at in found.sessions {
    session = book.sessions[at]
    what =
      session_text(book, session, if i > 0 { book.sessions[found.sessions[i - 1]] } else { none })
    events.push(Event { at: session.span.from, when: "{session.span}", seat: session.seat, what })
  }

  events.sort_by(event => event.at)
  events
}

fn visits_section(book: Book, visits: [Visit], standings: [Standing]) -> Text {
  var rows = List<List<Text>>()
  for index, found in visits {
    for i, event in events_of(book, found) {
      label = if i == 0 { visit_label(book, found, index) } else { "" }
      rows.push([label, event.when, event.seat, event.what])
    }

    rows.push(["", "", "", balance_text(found, standings[index])])
  }

  section("VISITS", ["Visit", "When", "Seat", "What"], rows)
}

// Prices time at the first hourly rate that has no hours.
fn worth(book: Book, minutes: Int) -> Money? {
  rate = try book.offers.first_where(offer => offer.kind is :hourly and offer.hours is none)
  rate.price.mul_div(minutes, 60, :half_up) else panic("no log has that many minutes")
}

// Each use is valued by itself, so that the printed rows add up to the cent.
fn worth_text(book: Book, uses: [UnpaidUse]) -> Text {
  values = uses.filter_map(use => worth(book, use.span.size()))
  if values.is_empty() { "-" } else { "{values.sum()}" }
}

fn small_label<Row>(folded: Folded<Row>) -> Text { "Small ({folded.small_visits.size})" }

// `visit` is a position among the visits.
type UnpaidRow { visit: Size, use: UnpaidUse }

fn unpaid_sum_row(label: Str, book: Book, unpaid: [UnpaidRow]) -> List<Text> {
  uses = unpaid.map(row => row.use)
  [label, "", "", length_text(uses.sum(use => use.span.size())), worth_text(book, uses)]
}

fn unpaid_section(book: Book, visits: [Visit], small: Int) -> Text {
  var unpaid = List<UnpaidRow>()
  for index, found in visits {
    for use in found.unpaid { unpaid.push(UnpaidRow { visit: index, use }) }
  }

  folded = folding.fold(unpaid, small, row => row.visit, row => row.use.span.size())
  var rows = List<List<Text>>()
  for row in folded.shown {
    rows.push([
      visit_label(book, visits[row.visit], row.visit),
      "{row.use.span}",
      book.sessions[row.use.session].seat,
      length_text(row.use.span.size()),
      worth_text(book, [row.use]),
    ])
  }

  if not folded.left_out.is_empty() {
    rows.push(unpaid_sum_row(small_label(folded), book, folded.left_out))
  }

  if not unpaid.is_empty() { rows.push(unpaid_sum_row("Total", book, unpaid)) }

  headings: List<Text> = ["Visit", "When", "Seat", "Time", "Worth"]
  section("UNPAID USE", headings, rows, [:left, :left, :left, :right, :right])
}

fn time_left_sum_row(label: Str, left: [TimeLeft]) -> List<Text> {
  [label, "", "", length_text(left.sum(row => row.minutes))]
}

fn time_left_section(
  title: Str,
  book: Book,
  visits: [Visit],
  left: [TimeLeft],
  small: Int,
) -> Text {
  folded = folding.fold(left, small, row => row.visit, row => row.minutes)
  var rows = List<List<Text>>()
  for row in folded.shown {
    (at, seat) = visits[row.visit].last_seen(book)
    valid = row.hours.map(limit => "{limit} only") else "any time"
    label = visit_label(book, visits[row.visit], row.visit)
    rows.push([label, date_time_text(at), seat, length_text(row.minutes), valid])
  }

  if not folded.left_out.is_empty() {
    rows.push(time_left_sum_row(small_label(folded), folded.left_out))
  }

  if not left.is_empty() { rows.push(time_left_sum_row("Total", left)) }

  headings: List<Text> = ["Visit", "Last seen", "Seat", "Time", "Valid"]
  section(title, headings, rows, [:left, :left, :left, :right])
}

fn payment_text(book: Book, at: Size) -> Text {
  payment = book.payments[at]
  "{payment.amount} for {payment.seat} at {date_time_text(payment.at)}"
}

fn doubt_text(book: Book, doubt: Doubt) -> Text {
  match doubt {
    :no_price(payment) => "{payment_text(book, payment)} fits no price."
    :no_session(payment, none) => "{payment_text(book, payment)} has no session."
    :no_session(payment, some(nearby)) => {
      "{payment_text(book, payment)} has no session. Was it for {book.sessions[nearby].seat}?"
    }
    :loose_move => "The seat move is a guess, and the time used isn't the time that was bought."
  }
}

fn doubts_section(book: Book, visits: [Visit], slack: Int) -> Text {
  var rows = List<List<Text>>()
  for index, found in visits {
    for doubt in doubts.doubts_about(found, book, visits, slack) {
      rows.push([visit_label(book, found, index), doubt_text(book, doubt)])
    }
  }

  section("TO CHECK", ["Visit", "What"], rows)
}

fn cash_section(book: Book, visits: [Visit], slack: Int) -> Text {
  takings = shifts.takings(book.shifts, book.payments, slack)
  unpaid = visits.flat_map(found => found.unpaid.map(use => use.span))
  unpaid_by_row = shifts.minutes_by_row(book.shifts, unpaid)
  var rows = List<List<Text>>()
  for row, taken in takings {
    figures: List<Text> = ["{taken.payments}", "{taken.cash}", length_text(unpaid_by_row[row])]
    if book.shifts.get(row) is some(shift) {
      rows.push(["{shift.span}", shift.attendant] + figures)
    } else if taken.payments > 0 or unpaid_by_row[row] > 0 {
      rows.push(["Outside any shift", ""] + figures)
    }
  }

  count = takings.sum(taken => taken.payments)
  cash = takings.sum(taken => taken.cash)
  rows.push(["Total", "", "{count}", "{cash}", length_text(unpaid_by_row.sum())])
  headings: List<Text> = ["Shift", "Attendant", "Payments", "Cash", "Unpaid use"]
  section("CASH EXPECTED", headings, rows, [:left, :left, :right, :right, :right])
}

// The totals come last, where they stay on the screen.
pub fn closing_report(book: Book, visits: [Visit], slack: Int, is_brief: Bool, small: Int) -> Text {
  standings = lapse.standings(book, visits)
  var sections = List<Text>()
  if not is_brief { sections.push(visits_section(book, visits, standings)) }
  sections.push(unpaid_section(book, visits, small))
  owed = lapse.time_left(visits, standings, :owed)
  sections.push(time_left_section("TIME STILL OWED", book, visits, owed, small))
  if book.keep is not none {
    lapsed = lapse.time_left(visits, standings, :lapsed)
    sections.push(time_left_section("TIME LAPSED", book, visits, lapsed, small))
  }

  sections.push(doubts_section(book, visits, slack))
  sections.push(cash_section(book, visits, slack))
  sections.join("\n")
}

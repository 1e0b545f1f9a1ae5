// Reads a cafe's lines and runs the program's steps on them, for the other tests.
import ./book { Book }
import ./evidence { Evidence }
import ./matching
import ./parse { Source }
import ./report
import ./visit { Purchase, Visit }

// Reads lines that happened on one day, at a cafe with three prices.
pub fn book_of(lines: Str) -> Book {
  text = """
    hourly Regular 20
    package Promo 50 3h
    package Night 80 8h 22:00-06:00
    date 2027-01-08
    {lines.replace("; ", "\n")}
    """
  parse.read_book([Source { name: "day", text }])
}

// These are the command's defaults.
pub const usual_slack = 15
pub const usual_gap = 10

pub fn evidence_of(book: Book) -> Evidence { Evidence(book, usual_slack) }

pub fn visits_in(book: Book, gap: Int = usual_gap) -> List<Visit> {
  matching.find_visits(evidence_of(book), gap)
}

pub fn only_visit(book: Book) -> Visit {
  [found] = visits_in(book) else panic("the name makes it one visit")
  found
}

pub fn purchases_in(book: Book) -> List<Purchase> {
  visits_in(book).flat_map(found => copy found.purchases)
}

// Settles all the sessions as one visit, and reads all their payments together.
pub fn settle_all(book: Book) -> Visit {
  evidence_of(book).settle(List.filled_by(book.sessions.size, at => Size(at)))
}

// Describes how each payment was read, in a way that can be compared from one book to another.
pub fn as_read(book: Book, purchases: [Purchase]) -> List<Text> {
  purchases.map(purchase => {
    "{book.payments[purchase.payment]} {purchase.start} {purchase.reading} {purchase.others}"
  })
}

pub fn report_for(book: Book, small: Int = 0) -> Text {
  report.closing_report(book, visits_in(book), usual_slack, false, small)
}

// Returns the length of the last night package, and all the minutes that are unpaid and owed.
pub fn night_figures(entries: [Text], gap: Int = usual_gap) -> (Int, Int, Int) {
  visits = visits_in(book_of(entries.join("; ")), gap)
  purchases = visits.flat_map(found => copy found.purchases)
  parts = purchases.flat_map(purchase => copy purchase.reading.parts)
  night = parts.last_where(part => part.credit.hours is not none) else panic("Jun bought one")
  unpaid = visits.sum(found => found.unpaid_minutes())
  (night.credit.minutes, unpaid, visits.sum(found => found.owed_minutes()))
}

// Returns the minutes that each payment bought, in the notebook's order.
pub fn minutes_bought(entries: [Text]) -> List<Int> {
  purchases = purchases_in(book_of(entries.join("; ")))
  purchases.sorted_by(purchase => purchase.payment).map(purchase => purchase.reading.minutes())
}

// Decides whether what's left of a visit's time is still owed at closing.
import ./book { Book }
import ./clock { Hours, day_of }
import ./visit { Visit }

// The report prints these names.
pub type Standing = owed | lapsed

// Returns the latest day on which a timer ends, a payment is noted or an owed line falls.
fn closing_day(book: Book) -> Int? {
  times = book.sessions.map(session => session.span.until)
    + book.payments.map(payment => payment.at)
    + book.owed_lines.map(line => line.at)
  times.max().map(at => day_of(at))
}

// The result lines up with `visits`.
pub fn standings(book: Book, visits: [Visit]) -> List<Standing> {
  closing = closing_day(book)
  visits.map(found => {
    is_too_old =
      closing is some(today) and book.is_past_keeping(day_of(found.last_seen(book).0), today)
    if is_too_old { Standing.lapsed } else { :owed }
  })
}

// What one visit has left for some hours, or for any time. `visit` is a position among the visits.
pub data TimeLeft { visit: Size, hours: Hours?, minutes: Int }

// Lists what's left of the visits that have this standing.
pub fn time_left(visits: [Visit], standings: [Standing], standing: Standing) -> List<TimeLeft> {
  var rows = List<TimeLeft>()
  for index, found in visits {
    if standings[index] != standing { continue }
    for hours, minutes in found.owed_by_hours() {
      rows.push(TimeLeft { visit: index, hours, minutes })
    }
  }

  rows
}

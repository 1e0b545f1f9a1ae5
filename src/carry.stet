// Writes the time that's still owed as lines for the next closing to read.
import ./book { Book }
import ./clock { Hours, date_time_text, length_text }
import ./folding
import ./lapse { TimeLeft, minutes_listed }
import ./visit { Visit }

// A row that the report leaves out gets no line, unless it has a name. Without its line, that
// customer would lose time that they're still owed.
fn rows_to_carry(book: Book, visits: [Visit], owed: [TimeLeft], small: Int) -> List<TimeLeft> {
  // Whatever the limit, each named customer is carried just the time that they're owed.
  claim every index, found in visits {
    if found.customer(book) is not none {
      every hours: Hours? {
        minutes_listed(result, index, hours) == minutes_listed(owed, index, hours)
      }
    }
  }

  small_visits = folding.fold(owed, small, row => row.visit, row => row.minutes).small_visits
  owed.filter(
    row => visits[row.visit].customer(book) is not none or not small_visits.has(row.visit)
  )
}

// Names and seats are written just as they were typed, so that they match when they're read back.
pub fn carry_text(book: Book, visits: [Visit], small: Int) -> Text {
  owed = lapse.time_left(visits, lapse.standings(book, visits), :owed)
  var text = ""
  for row in rows_to_carry(book, visits, owed, small) {
    (at, seat) = visits[row.visit].last_seen(book)
    hours = row.hours.map(limit => "{limit}") else "any"
    line = "owed {date_time_text(at)} {seat} {length_text(row.minutes)} {hours}"
    customer = visits[row.visit].customer(book)
    text.add(if customer is some(name) { "{line} {name}\n" } else { "# {line}\n" })
  }

  text
}

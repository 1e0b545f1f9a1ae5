// Writes the time that's still owed as lines for the next closing to read.
import ./book { Book }
import ./clock { date_time_text, length_text }
import ./lapse
import ./visit { Visit }

// Names and seats are written just as they were typed, so that they match when they're read back.
pub fn carry_text(book: Book, visits: [Visit]) -> Text {
  var text = ""
  for row in lapse.time_left(visits, lapse.standings(book, visits), :owed) {
    (at, seat) = visits[row.visit].last_seen(book)
    hours = row.hours.map(limit => "{limit}") else "any"
    line = "owed {date_time_text(at)} {seat} {length_text(row.minutes)} {hours}"
    customer = visits[row.visit].customer(book)
    text.add(if customer is some(name) { "{line} {name}\n" } else { "# {line}\n" })
  }

  text
}

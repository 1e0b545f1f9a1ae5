// Decides whether what's left of a visit's time is still owed at closing.
import ./book { Book }
import ./clock { Hours, day_of }
import ./visit { Visit }

// The report prints these names.
pub type Standing = owed | lapsed

// Whether a timer ends, a payment is noted or an owed line falls after that day.
spec fn goes_past(book: Book, day: Int) -> Bool {
  midnight = (day + 1) * 24 * 60
  book.sessions.any(session => session.span.until >= midnight)
    or book.payments.any(payment => payment.at >= midnight)
    or book.owed_lines.any(line => line.at >= midnight)
}

// Returns the latest day on which a timer ends, a payment is noted or an owed line falls.
fn closing_day(book: Book) -> Int? {
  claim every day: Int {
    goes_past(book, day) == (result is some(closing) and closing > day)
  }

  times = book.sessions.map(session => session.span.until)
    + book.payments.map(payment => payment.at)
    + book.owed_lines.map(line => line.at)
  times.max().map(at => day_of(at))
}

// The result lines up with `visits`.
pub fn standings(book: Book, visits: [Visit]) -> List<Standing> {
  claim result.size == visits.size
  claim every i, found in visits {
    (result[i] is :lapsed)
      == (book.keep is some(days)
        and goes_past(book, found.last_seen(book).0.floor_div(24 * 60) + days))
  }

  closing = closing_day(book)
  visits.map(found => {
    is_too_old =
      closing is some(today) and book.is_past_keeping(day_of(found.last_seen(book).0), today)
    if is_too_old { Standing.lapsed } else { :owed }
  })
}

// What one visit has left for some hours, or for any time. `visit` is a position among the visits.
pub data TimeLeft { visit: Size, hours: Hours?, minutes: Int }

pub spec fn minutes_listed(rows: [TimeLeft], visit: Int, hours: Hours?) -> Int {
  rows.sum(row => if row.visit == visit and row.hours == hours { row.minutes } else { 0 })
}

// Lists what's left of the visits that have this standing.
pub fn time_left(visits: [Visit], standings: [Standing], standing: Standing) -> List<TimeLeft> {
  require standings.size == visits.size

  // So each minute that's left is in the list for one standing, under its own visit and hours.
  claim every index, found in visits {
    every hours: Hours? {
      minutes_listed(result, index, hours)
        == if standings[index] == standing { found.owed_by_hours().get(hours) else 0 } else { 0 }
    }
  }

  var rows = List<TimeLeft>()
  for index, found in visits {
    invariant every at in 0..visits.size {
      every hours: Hours? {
        minutes_listed(rows, at, hours)
          == if at < index and standings[at] == standing {
            visits[at].owed_by_hours().get(hours) else 0
          } else {
            0
          }
      }
    }

    if standings[index] != standing { continue }
    spec before = rows
    left = found.owed_by_hours()
    for hours, minutes in left {
      invariant every valid: Hours?, at: Int {
        minutes_listed(rows, at, valid)
          == minutes_listed(before, at, valid)
            + if at == index and not _rest.has(valid) { left.get(valid) else 0 } else { 0 }
      }

      rows.push(TimeLeft { visit: index, hours, minutes })
    }
  }

  rows
}

// Finds which of the records that have a customer's name make up each visit.
import ./book { Book }

// These are positions in the book.
pub data Records { sessions: List<Size> = [], owed_lines: List<Size> = [] }

// A customer's name joins all the records that have it, however far apart, and no others.
pub fn named_records(book: Book) -> List<Records> {
  claim every session: Size {
    result.sum(records => records.sessions.count_of(session))
      == Int(book.sessions.get(session) is some(timer) and timer.customer is not none)
  }

  claim every line: Size {
    result.sum(records => records.owed_lines.count_of(line)) == Int(line < book.owed_lines.size)
  }

  var by_visit = Map<Text, Records>()
  for at, line in book.owed_lines {
    by_visit.get_or_insert(line.customer, Records {}).owed_lines.push(at)
  }

  for at, session in book.sessions {
    invariant every other: Size {
      by_visit.values().sum(records => records.sessions.count_of(other))
        == Int(other < at and book.sessions[other].customer is not none)
    }

    name = session.customer else continue
    by_visit.get_or_insert(name, Records {}).sessions.push(at)
  }

  by_visit.values()
}

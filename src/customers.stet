// Finds which of the records that have a customer's name make up each visit.
import ./book { Book }
import ./clock { Minute, day_of }

// These are positions in the book.
pub data Records { sessions: List<Size> = [], owed_lines: List<Size> = [] }

// The days on which one timer starts and ends, or the day of an owed line.
type Seen { first: Int, last: Int }

// Returns the days on which a customer comes back too late for their earlier time, in order.
fn late_returns(book: Book, seen: [Seen]) -> List<Int> {
  var returns = List<Int>(), last_seen: Int? = none
  for each in seen.sorted_by(each => each.first) {
    if last_seen is some(day) and book.is_past_keeping(day, each.first) { returns.push(each.first) }
    last_seen = max(last_seen else each.last, each.last)
  }

  returns
}

fn late_returns_by_customer(book: Book) -> Map<Text, List<Int>> {
  var seen = Map<Text, List<Seen>>()
  for line in book.owed_lines {
    seen.get_or_insert(line.customer, [])
      .push(Seen { first: day_of(line.at), last: day_of(line.at) })
  }

  for session in book.sessions {
    name = session.customer else continue
    days = Seen { first: day_of(session.span.from), last: day_of(session.span.until) }
    seen.get_or_insert(name, []).push(days)
  }

  Map.of_pairs(seen.map((name, days) => (Text(name), late_returns(book, days))))
}

// A visit is known by its customer, and by how many times they had come back too late by then.
fn visit_key(returns: Map<Text, List<Int>>, name: Str, at: Minute) -> (Text, Size) {
  (name, returns[name].partition_point(day => day <= day_of(at)))
}

// A customer's name joins the records that have it, and no others, until they're away for longer
// than time is kept.
pub fn named_records(book: Book) -> List<Records> {
  claim every session: Size {
    result.sum(records => records.sessions.count_of(session))
      == Int(book.sessions.get(session) is some(timer) and timer.customer is not none)
  }

  claim every line: Size {
    result.sum(records => records.owed_lines.count_of(line)) == Int(line < book.owed_lines.size)
  }

  returns = late_returns_by_customer(book)
  var by_visit = Map<(Text, Size), Records>()
  for at, line in book.owed_lines {
    key = visit_key(returns, line.customer, line.at)
    by_visit.get_or_insert(key, Records {}).owed_lines.push(at)
  }

  for at, session in book.sessions {
    invariant every other: Size {
      by_visit.values().sum(records => records.sessions.count_of(other))
        == Int(other < at and book.sessions[other].customer is not none)
    }

    name = session.customer else continue
    key = visit_key(returns, name, session.span.from)
    by_visit.get_or_insert(key, Records {}).sessions.push(at)
  }

  by_visit.values()
}

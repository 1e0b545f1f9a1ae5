// Makes the visits of the named customers. It finds which timers and owed lines make up each one,
// and settles them.
import ./book { Book }
import ./breaks { split_at_breaks }
import ./clock { Minute, day_of }
import ./evidence { Evidence }
import ./settled { are_settled, is_settled, lines_of, times_brought, times_seated }
import ./sittings { groups_to_read }
import ./visit { Visit }

// These are positions in the book.
data Records { sessions: List<Size> = [], owed_lines: List<Size> = [] }

spec fn Records.are_all_of(self, name: Text, book: Book) -> Bool {
  every at in @sessions {
    book.sessions.get(at) is some(session) and session.customer == name
  }
    and every at in @owed_lines {
      book.owed_lines.get(at) is some(line) and line.customer == name
    }
}

// The days on which one timer starts and ends, or the day of an owed line.
type Seen { first: Int, last: Int } where first <= last

// The customer had been there before that day, but every such time ended too long ago.
spec fn is_too_late(book: Book, seen: [Seen], day: Int) -> Bool {
  book.keep is some(days)
    and seen.any(each => each.first < day)
    and seen.all(each => each.first >= day or day - each.last > days)
}

// Returns the days on which a customer comes back too late for their earlier time, in order.
fn late_returns(book: Book, seen: [Seen]) -> List<Int> {
  claim every day: Int {
    result.has(day) == (seen.any(each => each.first == day) and is_too_late(book, seen, day))
  }

  var returns = List<Int>(), last_seen: Int? = none
  in_order = seen.sorted_by(each => each.first)
  for i, each in in_order {
    invariant if last_seen is some(day) {
      in_order[..i].any(done => done.last == day) and in_order[..i].all(done => done.last <= day)
    } else {
      i == 0
    }

    invariant every day: Int {
      returns.has(day)
        == (in_order[..i].any(done => done.first == day) and is_too_late(book, in_order, day))
    }

    if last_seen is some(day) and book.is_past_keeping(day, each.first) { returns.push(each.first) }
    last_seen = max(last_seen else each.last, each.last)
  }

  returns
}

fn late_returns_by_customer(book: Book) -> Map<Text, List<Int>> {
  var seen = Map<Text, List<Seen>>()
  for line in book.owed_lines {
    seen.get_or_insert(line.customer, [])
      .push(Seen { first: day_of(line.at), last: day_of(line.at) })
  }

  for session in book.sessions {
    name = session.customer else continue
    days = Seen { first: day_of(session.span.from), last: day_of(session.span.until) }
    seen.get_or_insert(name, []).push(days)
  }

  Map.of_pairs(seen.map((name, days) => (Text(name), late_returns(book, days))))
}

// A visit is known by its customer, and by how many times they had come back too late by then.
fn visit_key(returns: Map<Text, List<Int>>, name: Str, at: Minute) -> (Text, Size) {
  (name, returns[name].partition_point(day => day <= day_of(at)))
}

// A customer's name joins the records that have it, and no others, until they're away for longer
// than time is kept.
fn named_records(book: Book) -> List<Records> {
  claim every session: Size {
    result.sum(records => records.sessions.count_of(session))
      == Int(book.sessions.get(session) is some(timer) and timer.customer is not none)
  }

  claim every line: Size {
    result.sum(records => records.owed_lines.count_of(line)) == Int(line < book.owed_lines.size)
  }

  // Nobody shares a visit, and so their time, with someone of another name.
  claim every records in result {
    any name: Text { records.are_all_of(name, book) }
  }

  returns = late_returns_by_customer(book)
  var by_visit = Map<(Text, Size), Records>()
  for at, line in book.owed_lines {
    invariant every key, records in by_visit {
      records.are_all_of(key.0, book) and records.sessions.is_empty()
    }

    invariant every other: Size {
      by_visit.values().sum(records => records.owed_lines.count_of(other)) == Int(other < at)
    }

    key = visit_key(returns, line.customer, line.at)
    by_visit.get_or_insert(key, Records {}).owed_lines.push(at)
  }

  for at, session in book.sessions {
    invariant every key, records in by_visit { records.are_all_of(key.0, book) }
    invariant every other: Size {
      by_visit.values().sum(records => records.owed_lines.count_of(other))
        == Int(other < book.owed_lines.size)
    }

    invariant every other: Size {
      by_visit.values().sum(records => records.sessions.count_of(other))
        == Int(other < at and book.sessions[other].customer is not none)
    }

    name = session.customer else continue
    key = visit_key(returns, name, session.span.from)
    by_visit.get_or_insert(key, Records {}).sessions.push(at)
  }

  by_visit.values()
}

fn settle_named(evidence: Evidence, sessions: [Size], owed_lines: [Size], gap: Int) -> Visit {
  claim is_settled(result, evidence.book) and settled.has_its_payments(result, evidence.placing)
  claim result.sessions == sessions and lines_of(result) == owed_lines

  // Each side of a break is grouped by itself, and each group is read as `settle` reads it alone.
  // So nothing on one side changes how another is read, and the cuts within a group are ignored.
  claim every side in split_at_breaks(evidence.book, sessions, gap) {
    every group in groups_to_read(evidence, side, gap) {
      every alone in evidence.settle(group).purchases { settled.has_purchase(result, alone) }
    }
  }

  sides = split_at_breaks(evidence.book, sessions, gap)
  var groups = List<List<Size>>()
  for i, side in sides {
    invariant is_permutation(groups.flat_map(group => group), sides[..i].flat_map(done => done))
    invariant every done in sides[..i] {
      every group in groups_to_read(evidence, done, gap) { groups.has(group) }
    }

    groups.append(groups_to_read(evidence, side, gap))
  }

  evidence.settle_groups(sessions, groups, owed_lines)
}

pub fn named_visits(evidence: Evidence, gap: Int) -> List<Visit> {
  claim are_settled(result, evidence)
  claim every session: Size {
    times_seated(result, session)
      == Int(evidence.book.sessions.get(session) is some(timer) and timer.customer is not none)
  }

  claim every line: Size {
    times_brought(result, line) == Int(line < evidence.book.owed_lines.size)
  }

  claim every found in result {
    found == settle_named(evidence, found.sessions, lines_of(found), gap)
  }

  named = named_records(evidence.book)
  visits = named.map(records => settle_named(evidence, records.sessions, records.owed_lines, gap))

  // Each visit has just the records that it was settled from.
  prove every i, found in visits {
    found.sessions == named[i].sessions and lines_of(found) == named[i].owed_lines
  }

  visits
}

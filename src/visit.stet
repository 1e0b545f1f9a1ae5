// One customer's visit once it's settled: their sessions, what they brought and bought, and what's
// unpaid or left.
import ./book { Book, close_enough }
import ./clock { Hours, Minute, Span }
import ./ledger { Credit }
import ./prices { Reading, Terms }
import ./settled { total_owed, total_unpaid }

// What a payment is taken to have bought, and what else it could have. `reading` has no parts if no
// price fits, and `left` has the unused minutes of each part. The time begins at `start`.
// `terms` lines up with the price list.
pub data Purchase {
  payment: Size,
  start: Minute,
  terms: List<Terms>,
  reading: Reading,
  left: List<Size>,
  others: List<Reading>,
}

pub data UnpaidUse { session: Size, span: Span }

// Counts the stretches that have this minute of this session.
pub spec fn times_unpaid(unpaid: [UnpaidUse], session: Size, at: Int) -> Int {
  unpaid.count(use => use.session == session and use.span.from <= at < use.span.until)
}

// The time that an owed line brought, and the minutes of it that are unused.
pub data Brought { line: Size, credit: Credit, left: Size }

// Sessions, payments and owed lines are positions in the book.
pub data Visit {
  sessions: List<Size>,
  brought: List<Brought>,
  purchases: List<Purchase>,
  unpaid: List<UnpaidUse>,
}

pub fn Visit.unpaid_minutes(self) -> Int {
  claim result == total_unpaid(self)

  @unpaid.sum(use => use.span.size())
}

// Returns the minutes that are left. Whether they've lapsed is only decided at closing.
pub fn Visit.owed_minutes(self) -> Int {
  claim result == total_owed(self)

  @brought.sum(each => each.left) + @purchases.sum(purchase => purchase.left.sum())
}

// What's left of the brought time that has these hours.
pub spec fn brought_left_for(hours: Hours?, brought: [Brought]) -> Int {
  brought.sum(each => if each.credit.hours == hours { each.left } else { 0 })
}

// What's left of those of a purchase's first `count` parts that have these hours.
pub spec fn left_for(hours: Hours?, purchase: Purchase, count: Int) -> Int {
  range_list(0, count).sum(i => {
    if purchase.reading.parts.get(i) is some(part) and part.credit.hours == hours {
      purchase.left.get(i) else 0
    } else {
      0
    }
  })
}

// Returns the unused minutes by when they can be used, where none means at any time.
pub fn Visit.owed_by_hours(self) -> Map<Hours?, Int> {
  claim every hours: Hours? {
    (result.get(hours) else 0)
      == brought_left_for(hours, @brought)
        + @purchases.sum(purchase => left_for(hours, purchase, purchase.reading.parts.size))
  }

  claim if settled.is_shared_out(@purchases) { result.values().sum() == total_owed(self) }

  var owed = Map<Hours?, Int>()
  for done, each in @brought {
    invariant every hours: Hours? {
      (owed.get(hours) else 0) == brought_left_for(hours, @brought[..done])
    }

    if each.left > 0 { owed.get_or_insert(each.credit.hours, 0) += each.left }
  }

  for done, purchase in @purchases {
    invariant every hours: Hours? {
      (owed.get(hours) else 0)
        == brought_left_for(hours, @brought)
          + @purchases[..done].sum(each => left_for(hours, each, each.reading.parts.size))
    }

    invariant if settled.is_shared_out(@purchases) {
      owed.values().sum()
        == @brought.sum(each => each.left) + @purchases[..done].sum(each => each.left.sum())
    }

    spec before = owed
    for i, part in purchase.reading.parts {
      invariant every hours: Hours? {
        (owed.get(hours) else 0) == (before.get(hours) else 0) + left_for(hours, purchase, i)
      }

      invariant i <= purchase.left.size
        and owed.values().sum() == before.values().sum() + purchase.left[..i].sum()

      if purchase.left[i] > 0 { owed.get_or_insert(part.credit.hours, 0) += purchase.left[i] }
    }
  }

  owed
}

// Returns the minutes by which the time used and the time bought don't add up.
pub fn Visit.mismatch(self) -> Int { @unpaid_minutes() + @owed_minutes() }

pub fn Visit.is_match(self) -> Bool { @mismatch() <= close_enough }

// Whether some payment buys more time here than it does in `apart`, by beginning sooner.
pub fn Visit.lengthens_package(self, apart: Visit) -> Bool {
  apart.purchases.any(short => @purchases.any(long => {
    long.payment == short.payment
      and long.start < short.start
      and long.reading.outlasts(short.reading)
  }))
}

// A visit starts at its first timer or owed line, or if it has neither, at its payment.
pub fn Visit.start(self, book: Book) -> Minute {
  brought = @brought.first().map(each => book.owed_lines[each.line].at)
  first = @sessions.first() else return brought else book.payments[@purchases[0].payment].at
  started = book.sessions[first].span.from
  min(started, brought else started)
}

// Returns the time and the seat of the last timer's end or owed line, or else of the payment.
pub fn Visit.last_seen(self, book: Book) -> (Minute, Str) {
  claim every at in @sessions {
    book.sessions.get(at) is some(timer) and timer.span.until <= result.0
  }

  claim every each in @brought {
    book.owed_lines.get(each.line) is some(line) and line.at <= result.0
  }

  claim if @sessions.is_empty() and @brought.is_empty() {
    result.0 == book.payments[@purchases[0].payment].at
  } else {
    @sessions.any(at => book.sessions.get(at)?.span.until == result.0)
      or @brought.any(each => book.owed_lines.get(each.line)?.at == result.0)
  }

  timer = @sessions.max_by(at => book.sessions[at].span.until)
  if @brought.max_by(each => book.owed_lines[each.line].at) is some(last) {
    line = book.owed_lines[last.line]
    if not (timer is some(at) and book.sessions[at].span.until >= line.at) {
      return (line.at, line.seat)
    }
  }

  if timer is some(at) {
    return (book.sessions[at].span.until, book.sessions[at].seat)
  }

  payment = book.payments[@purchases[0].payment]
  (payment.at, payment.seat)
}

pub fn Visit.last_session(self) -> Size { @sessions.last() else panic("it has a session") }

pub fn Visit.customer(self, book: Book) -> Str? {
  if @brought.first() is some(first) { return book.owed_lines[first.line].customer }
  book.sessions[try @sessions.first()].customer
}

pub fn Visit.append(edit self, later: Visit) {
  claim settled.is_join(self, old self, later)

  @sessions.extend(later.sessions)
  @brought.extend(later.brought)
  @purchases.extend(later.purchases)
  @unpaid.extend(later.unpaid)
}

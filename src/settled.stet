// The rules about time, stated of a visit, which is what the report is printed from. Only claims
// use this module.
import ./book { Book }
import ./clock { Hours, Minute, Span, is_outside, minutes_outside }
import ./evidence { Evidence }
import ./ledger { Credit, powered_in, spent_of }
import ./placing { Placing, times_placed }
import ./prices { Reading, Terms, is_priced, minutes_sold }
import ./timeline { is_unbroken, would_end, would_start }
import ./visit { Purchase, UnpaidUse, Visit, times_unpaid }

// All that was bought, and in the same order, what's left of it.
pub spec fn credits_of(purchases: [Purchase]) -> [Credit] {
  purchases.flat_map(purchase => purchase.reading.parts.map(part => part.credit))
}

pub spec fn left_of(purchases: [Purchase]) -> [Size] {
  purchases.flat_map(purchase => purchase.left)
}

// The same, with what was brought before it.
pub spec fn all_credits(visit: Visit) -> [Credit] {
  visit.brought.map(each => each.credit) + credits_of(visit.purchases)
}

pub spec fn all_left(visit: Visit) -> [Size] {
  visit.brought.map(each => each.left) + left_of(visit.purchases)
}

pub spec fn lines_of(visit: Visit) -> [Size] { visit.brought.map(each => each.line) }

pub spec fn total_owed(visit: Visit) -> Int {
  visit.brought.sum(each => each.left) + visit.purchases.sum(purchase => purchase.left.sum())
}

pub spec fn total_unpaid(visit: Visit) -> Int {
  visit.unpaid.sum(use => use.span.until - use.span.from)
}

// The minutes that a session ran with the power on, and how many of them were in `hours`.
pub spec fn used(book: Book, session: Size) -> Int {
  timer = book.sessions.get(session) else return 0
  minutes_outside(book.outages, timer.span.from, timer.span.until)
}

pub spec fn used_in(hours: Hours, book: Book, session: Size) -> Int {
  timer = book.sessions.get(session) else return 0
  powered_in(hours, book.outages, timer.span.from, timer.span.until)
}

pub spec fn is_used(book: Book, session: Size, at: Int) -> Bool {
  book.sessions.get(session) is some(timer)
    and timer.span.from <= at < timer.span.until
    and is_outside(book.outages, at)
}

// The payment buys what the price list gives for it, at the price that the notebook names, if any.
// It doesn't go for nothing if all of it fits that price, or with none named, one without hours.
pub spec fn is_fairly_read(
  book: Book,
  payment: Size,
  start: Int,
  terms: [Terms],
  reading: Reading,
) -> Bool {
  paid = book.payments.get(payment) else return false
  if terms.size != book.offers.size { return false }
  if reading.parts.first() is some(first) {
    return is_priced(reading, book.offers, paid.amount, start, terms)
      and (paid.offer is none or paid.offer == first.offer)
  }

  every at, offer in book.offers {
    if paid.offer == at or (paid.offer is none and offer.hours is none) {
      minutes_sold(offer, paid.amount.units, start, terms[at]) <= 0
    }
  }
}

pub spec fn is_fairly_sold(purchase: Purchase, book: Book) -> Bool {
  is_fairly_read(book, purchase.payment, purchase.start, purchase.terms, purchase.reading)
}

pub spec fn total_bought(purchases: [Purchase]) -> Int {
  purchases.sum(purchase => purchase.reading.parts.sum(part => part.credit.minutes))
}

// Where only power cuts came between the timers, a purchase begins just when those before it would
// have run out with the power on. That's if it was noted within the slack of then, and the customer
// would still have been there.
pub spec fn ignores_cuts(purchases: [Purchase], sessions: [Size], evidence: Evidence) -> Bool {
  book = evidence.book
  if not is_unbroken(book, sessions, evidence.slack) { return true }
  arrives = would_start(book, evidence.placing, sessions[0])
  leaves = would_end(book, book.sessions[sessions[sessions.size - 1]].span)
  every i, purchase in purchases {
    due = arrives + total_bought(purchases[..i])
    if book.payments.get(purchase.payment) is some(paid)
        and due < leaves
        and (due - paid.at).abs() <= evidence.slack {
      purchase.start == due
    }
  }
}

// Each part of each purchase has a figure for what's left, which is no more than was bought.
pub spec fn is_shared_out(purchases: [Purchase]) -> Bool {
  credits = credits_of(purchases)
  left = left_of(purchases)
  every purchase in purchases { purchase.left.size == purchase.reading.parts.size }
    and left.size == credits.size
    and every c in 0..credits.size { left[c] <= credits[c].minutes }
}

// The time that was brought is just what the owed lines give, and no more than that is left.
pub spec fn is_fairly_brought(visit: Visit, book: Book) -> Bool {
  every each in visit.brought {
    book.owed_lines.get(each.line)?.credit == each.credit and each.left <= each.credit.minutes
  }
}

// The time that was brought or bought and isn't left is the time that was used and isn't unpaid.
pub spec fn adds_up(visit: Visit, book: Book) -> Bool {
  all_credits(visit).sum(credit => credit.minutes) - total_owed(visit)
    == visit.sessions.sum(session => used(book, session)) - total_unpaid(visit)
}

// No more of the time that has hours is spent than was used in those hours.
pub spec fn keeps_hours(visit: Visit, book: Book) -> Bool {
  every hours: Hours {
    spent_of(hours, all_credits(visit), all_left(visit))
      <= visit.sessions.sum(session => used_in(hours, book, session))
  }
}

// An unpaid minute is one that the visit used with the power on, and it's listed just once.
pub spec fn has_only_real_unpaid(visit: Visit, book: Book) -> Bool {
  every session: Size, at: Minute {
    times_unpaid(visit.unpaid, session, at)
      <= if is_used(book, session, at) { visit.sessions.count_of(session) } else { 0 }
  }
}

// No credit that's left could have paid for an unpaid minute.
pub spec fn leaves_nothing_payable(visit: Visit) -> Bool {
  credits = all_credits(visit)
  left = all_left(visit)
  every session: Size, at: Minute {
    if times_unpaid(visit.unpaid, session, at) > 0 {
      every c, credit in credits {
        left.get(c) == 0 or (credit.hours is some(hours) and not hours.is_open(at))
      }
    }
  }
}

pub spec fn is_settled(visit: Visit, book: Book) -> Bool {
  every purchase in visit.purchases { is_fairly_sold(purchase, book) }
    and is_shared_out(visit.purchases)
    and is_fairly_brought(visit, book)
    and adds_up(visit, book)
    and keeps_hours(visit, book)
    and has_only_real_unpaid(visit, book)
    and leaves_nothing_payable(visit)
}

pub spec fn times_sold(visit: Visit, payment: Size) -> Int {
  visit.purchases.count(purchase => purchase.payment == payment)
}

// The visit has that purchase, apart from what's left of it.
pub spec fn has_purchase(visit: Visit, wanted: Purchase) -> Bool {
  any purchase in visit.purchases { purchase == Purchase { ..wanted, left: purchase.left } }
}

pub spec fn placed_at(placing: Placing, session: Size, payment: Size) -> Int {
  paid = placing.sessions.get(session) else return 0
  paid.payments.count_of(payment)
}

// The visit has the payments that were made at its sessions, and no others.
pub spec fn has_its_payments(visit: Visit, placing: Placing) -> Bool {
  every payment: Size {
    times_sold(visit, payment)
      == visit.sessions.sum(session => placed_at(placing, session, payment))
  }
}

pub spec fn are_settled(visits: [Visit], evidence: Evidence) -> Bool {
  every found in visits {
    is_settled(found, evidence.book) and has_its_payments(found, evidence.placing)
  }
}

pub spec fn all_ignore_cuts(visits: [Visit], evidence: Evidence) -> Bool {
  every found in visits { ignores_cuts(found.purchases, found.sessions, evidence) }
}

pub spec fn times_seated(visits: [Visit], session: Size) -> Int {
  visits.sum(found => found.sessions.count_of(session))
}

pub spec fn times_brought(visits: [Visit], line: Size) -> Int {
  visits.sum(found => lines_of(found).count_of(line))
}

pub spec fn bring_nothing(visits: [Visit]) -> Bool {
  every found in visits { found.brought.is_empty() }
}

pub spec fn times_paid(visits: [Visit], payment: Size) -> Int {
  visits.sum(found => times_sold(found, payment))
}

pub spec fn is_join(joined: Visit, earlier: Visit, later: Visit) -> Bool {
  joined.sessions == earlier.sessions + later.sessions
    and joined.brought == earlier.brought + later.brought
    and joined.purchases == earlier.purchases + later.purchases
    and joined.unpaid == earlier.unpaid + later.unpaid
}

pub proof fn owed_is_what_is_left(purchases: [Purchase]) {
  claim purchases.sum(purchase => purchase.left.sum()) == left_of(purchases).sum()

  if purchases.size > 0 { owed_is_what_is_left(purchases[..purchases.size - 1]) }
}

proof fn spending_adds(hours: Hours, a: [Credit], a_left: [Size], b: [Credit], b_left: [Size]) {
  require a_left.size == a.size, b_left.size == b.size
  claim spent_of(hours, a + b, a_left + b_left)
    == spent_of(hours, a, a_left) + spent_of(hours, b, b_left)

  prove every n in 0..=b.size {
    range_list(0, a.size + n).sum(c => ledger.spent_of_one(hours, a + b, a_left + b_left, c))
      == spent_of(hours, a, a_left)
        + range_list(0, n).sum(c => ledger.spent_of_one(hours, b, b_left, c))
  }
}

// A visit with nothing owed or unpaid can have another joined on, with no need to settle them
// again.
pub proof fn join_is_settled(joined: Visit, earlier: Visit, later: Visit, book: Book) {
  require is_join(joined, earlier, later), is_settled(earlier, book), is_settled(later, book)
  require total_owed(earlier) + total_unpaid(earlier) == 0
    and earlier.brought.is_empty()
    and later.brought.is_empty()
  claim is_settled(joined, book)

  prove credits_of(joined.purchases) == credits_of(earlier.purchases) + credits_of(later.purchases)
  prove left_of(joined.purchases) == left_of(earlier.purchases) + left_of(later.purchases)

  owed_is_what_is_left(earlier.purchases)
  prove earlier.unpaid.is_empty()
  prove every left in left_of(earlier.purchases) { left == 0 }

  // These go through the rules of `is_settled` in turn.
  prove is_shared_out(joined.purchases)
  prove adds_up(joined, book)
  prove every hours: Hours {
    spent_of(hours, credits_of(joined.purchases), left_of(joined.purchases))
      <= joined.sessions.sum(session => used_in(hours, book, session))
  } by {
    spending_adds(
      hours,
      credits_of(earlier.purchases),
      left_of(earlier.purchases),
      credits_of(later.purchases),
      left_of(later.purchases),
    )
  }

  // The unpaid minutes are all the later visit's.
  prove has_only_real_unpaid(joined, book)

  // The earlier visit has no unpaid minute, and no credit left to pay for a later one.
  prove leaves_nothing_payable(joined)
}

// If the visits have each session once, they have each payment as often as it was placed.
pub proof fn payments_follow_sessions(visits: [Visit], evidence: Evidence) {
  require are_settled(visits, evidence)
  require every session: Size {
    times_seated(visits, session) == Int(session < evidence.placing.sessions.size)
  }

  claim every payment: Size {
    times_paid(visits, payment) == times_placed(evidence.placing.sessions, payment)
  } by {
    count_up_to(visits, evidence.placing, payment, evidence.placing.sessions.size)
    prove every found in visits {
      times_sold(found, payment)
        == placed_before(found.sessions, evidence.placing, payment, evidence.placing.sessions.size)
    }
  }
}

// Counts a payment at just those of `sessions` that come before `limit`.
spec fn placed_before(sessions: [Size], placing: Placing, payment: Size, limit: Int) -> Int {
  sessions.sum(session => if session < limit { placed_at(placing, session, payment) } else { 0 })
}

proof fn count_one_more(sessions: [Size], placing: Placing, payment: Size, next: Size) {
  claim placed_before(sessions, placing, payment, next + 1)
    == placed_before(sessions, placing, payment, next)
      + sessions.count_of(next) * placed_at(placing, next, payment)

  if sessions.size > 0 {
    count_one_more(sessions[..sessions.size - 1], placing, payment, next)
  }
}

proof fn count_one_more_in_all(visits: [Visit], placing: Placing, payment: Size, next: Size) {
  claim visits.sum(found => placed_before(found.sessions, placing, payment, next + 1))
    == visits.sum(found => placed_before(found.sessions, placing, payment, next))
      + times_seated(visits, next) * placed_at(placing, next, payment)

  if visits.last() is some(last) {
    count_one_more_in_all(visits[..visits.size - 1], placing, payment, next)
    count_one_more(last.sessions, placing, payment, next)
  }
}

proof fn count_up_to(visits: [Visit], placing: Placing, payment: Size, limit: Size) {
  require limit <= placing.sessions.size,
    every session: Size { session >= limit or times_seated(visits, session) == 1 }
  decreases limit
  claim visits.sum(found => placed_before(found.sessions, placing, payment, limit))
    == times_placed(placing.sessions[..limit], payment)

  if limit > 0 {
    count_up_to(visits, placing, payment, limit - 1)
    count_one_more_in_all(visits, placing, payment, limit - 1)
  }
}

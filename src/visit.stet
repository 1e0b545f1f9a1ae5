// Settles one customer's visit: decides what each payment bought, and spends it on the sessions.
import ./book { Book, close_enough }
import ./clock { Hours, Minute, Span, minutes_per_day }
import ./computers { side_by_side }
import ./ledger { Credit, Ledger }
import ./nights { Nights }
import ./placing { Placing }
import ./prices { Reading, Terms }
import ./settled {
  credits_of, has_its_payments, ignores_cuts, is_fairly_read, is_fairly_sold, is_settled, left_of,
  lines_of, placed_at, times_sold, total_bought, total_owed, total_unpaid,
}
import ./spending { spend }
import ./timeline { Tally, Timeline }

// How many combinations of readings are kept after each payment. Only a visit with a great many
// payments has more, and then those that cover the most use are kept.
const search_width = 200

// All that's known before any visit is settled.
pub type Evidence {
  pub readonly book: read Book,
  pub readonly placing: Placing,
  pub readonly slack: Int,
}
  claim @placing.is_complete(@book)

pub fn Evidence.new(book: Book, slack: Int) -> Evidence {
  claim result.book == book and result.slack == slack

  Evidence { book, placing: placing.place_payments(book, slack), slack }
}

// What a payment is taken to have bought, and what else it could have. `reading` has no parts if no
// price fits, and `left` has the unused minutes of each part. The time begins at `start`.
// `terms` lines up with the price list.
pub data Purchase {
  payment: Size,
  start: Minute,
  terms: List<Terms>,
  reading: Reading,
  left: List<Size>,
  others: List<Reading>,
}

pub data UnpaidUse { session: Size, span: Span }

// The time that an owed line brought, and the minutes of it that are unused.
pub data Brought { line: Size, credit: Credit, left: Size }

// Sessions, payments and owed lines are positions in the book.
pub data Visit {
  sessions: List<Size>,
  brought: List<Brought>,
  purchases: List<Purchase>,
  unpaid: List<UnpaidUse>,
}

pub fn Visit.unpaid_minutes(self) -> Int {
  claim result == total_unpaid(self)

  @unpaid.sum(use => use.span.size())
}

// Returns the minutes that are left. Whether they've lapsed is only decided at closing.
pub fn Visit.owed_minutes(self) -> Int {
  claim result == total_owed(self)

  @brought.sum(each => each.left) + @purchases.sum(purchase => purchase.left.sum())
}

// What's left of the brought time that has these hours.
pub spec fn brought_left_for(hours: Hours?, brought: [Brought]) -> Int {
  brought.sum(each => if each.credit.hours == hours { each.left } else { 0 })
}

// What's left of those of a purchase's first `count` parts that have these hours.
pub spec fn left_for(hours: Hours?, purchase: Purchase, count: Int) -> Int {
  range_list(0, count).sum(i => {
    if purchase.reading.parts.get(i) is some(part) and part.credit.hours == hours {
      purchase.left.get(i) else 0
    } else {
      0
    }
  })
}

// Returns the unused minutes by when they can be used, where none means at any time.
pub fn Visit.owed_by_hours(self) -> Map<Hours?, Int> {
  claim every hours: Hours? {
    (result.get(hours) else 0)
      == brought_left_for(hours, @brought)
        + @purchases.sum(purchase => left_for(hours, purchase, purchase.reading.parts.size))
  }

  claim if settled.is_shared_out(@purchases) { result.values().sum() == total_owed(self) }

  var owed = Map<Hours?, Int>()
  for done, each in @brought {
    invariant every hours: Hours? {
      (owed.get(hours) else 0) == brought_left_for(hours, @brought[..done])
    }

    if each.left > 0 { owed.get_or_insert(each.credit.hours, 0) += each.left }
  }

  for done, purchase in @purchases {
    invariant every hours: Hours? {
      (owed.get(hours) else 0)
        == brought_left_for(hours, @brought)
          + @purchases[..done].sum(each => left_for(hours, each, each.reading.parts.size))
    }

    invariant if settled.is_shared_out(@purchases) {
      owed.values().sum()
        == @brought.sum(each => each.left) + @purchases[..done].sum(each => each.left.sum())
    }

    spec before = owed
    for i, part in purchase.reading.parts {
      invariant every hours: Hours? {
        (owed.get(hours) else 0) == (before.get(hours) else 0) + left_for(hours, purchase, i)
      }

      invariant i <= purchase.left.size
        and owed.values().sum() == before.values().sum() + purchase.left[..i].sum()

      if purchase.left[i] > 0 { owed.get_or_insert(part.credit.hours, 0) += purchase.left[i] }
    }
  }

  owed
}

// Returns the minutes by which the time used and the time bought don't add up.
pub fn Visit.mismatch(self) -> Int { @unpaid_minutes() + @owed_minutes() }

pub fn Visit.is_match(self) -> Bool { @mismatch() <= close_enough }

// Whether some payment buys more time here than it does in `apart`, by beginning sooner.
pub fn Visit.lengthens_package(self, apart: Visit) -> Bool {
  apart.purchases.any(short => @purchases.any(long => {
    long.payment == short.payment
      and long.start < short.start
      and long.reading.outlasts(short.reading)
  }))
}

// A visit starts at its first timer or owed line, or if it has neither, at its payment.
pub fn Visit.start(self, book: Book) -> Minute {
  brought = @brought.first().map(each => book.owed_lines[each.line].at)
  first = @sessions.first() else return brought else book.payments[@purchases[0].payment].at
  started = book.sessions[first].span.from
  min(started, brought else started)
}

// Returns the time and the seat of the last timer's end or owed line, or else of the payment.
pub fn Visit.last_seen(self, book: Book) -> (Minute, Str) {
  claim every at in @sessions {
    book.sessions.get(at) is some(timer) and timer.span.until <= result.0
  }

  claim every each in @brought {
    book.owed_lines.get(each.line) is some(line) and line.at <= result.0
  }

  claim if @sessions.is_empty() and @brought.is_empty() {
    result.0 == book.payments[@purchases[0].payment].at
  } else {
    @sessions.any(at => book.sessions.get(at)?.span.until == result.0)
      or @brought.any(each => book.owed_lines.get(each.line)?.at == result.0)
  }

  timer = @sessions.max_by(at => book.sessions[at].span.until)
  if @brought.max_by(each => book.owed_lines[each.line].at) is some(last) {
    line = book.owed_lines[last.line]
    if not (timer is some(at) and book.sessions[at].span.until >= line.at) {
      return (line.at, line.seat)
    }
  }

  if timer is some(at) {
    return (book.sessions[at].span.until, book.sessions[at].seat)
  }

  payment = book.payments[@purchases[0].payment]
  (payment.at, payment.seat)
}

pub fn Visit.last_session(self) -> Size { @sessions.last() else panic("it has a session") }

pub fn Visit.customer(self, book: Book) -> Str? {
  if @brought.first() is some(first) { return book.owed_lines[first.line].customer }
  book.sessions[try @sessions.first()].customer
}

pub fn Visit.append(edit self, later: Visit) {
  claim settled.is_join(self, old self, later)

  @sessions.extend(later.sessions)
  @brought.extend(later.brought)
  @purchases.extend(later.purchases)
  @unpaid.extend(later.unpaid)
}

// A payment, and the position among the visit's sessions of the one that it was made at, if any.
// `is_opening` says that it was the first there, and was made as that session started.
type Sale { payment: Size, timer: Size?, is_opening: Bool = false }

// The facts about one visit that stay the same whatever was bought.
type Search {
  evidence: read Evidence,
  timers: [Span],
  uses: List<ledger.Use>,
  timeline: Timeline,
  is_cut_off: Bool,
}

// A reading for each payment so far, as its position among that payment's. Credits with the same
// hours are interchangeable, so they're added up, under the first offer with those hours.
type Choice {
  picks: List<Size> = [],
  pools: List<Size>,
  part_count: Size = 0,
  tally: Tally = Tally {},
  nights: Nights = Nights(),
}

// An offer with hours is on sale during them and just before, or to a customer who stays into them.
// That includes one who was cut off until then, if what they had bought would have lasted.
fn Search.is_on_sale(self, offer: prices.Offer, sale: Sale, start: Minute, before: Tally) -> Bool {
  hours = offer.hours else return true
  opens = start + hours.opens_in(start)
  closes = start + hours.closes_in(start)
  opens - start <= @evidence.slack
    or @timers.any(timer => timer.until > opens and timer.from < closes)
    or (sale.timer is some(timer) and @timeline.lasts_into(timer, before, opens, closes))
}

// Returns when an offer that's on sale at `noted` closed after `start`, if that was in a power cut
// or before this timer began.
fn Search.missed_closing(self, timer: Size, start: Minute, noted: Minute) -> Minute? {
  book = @evidence.book
  closings = book.offers.filter_map(offer => {
    hours = try offer.hours
    closes = start + hours.closes_in(start)
    if closes > noted or hours.opens_in(noted) > @evidence.slack { return none }
    was_away = closes <= @timers[timer].from or book.outages.any(cut => cut.has(closes))
    if was_away { Minute.of(closes) } else { none }
  })

  closings.max()
}

// Whether a sale is enough for packages on more than one of the computers.
fn Search.may_be_shared(self, sale: Sale, start: Minute) -> Bool {
  amount = @evidence.book.payments[sale.payment].amount
  @evidence.book.offers.any(offer => {
    offer.kind is :package(_)
      and amount >= offer.price * 2
      and offer.hours is some(hours)
      and side_by_side(@timers, hours, start) > 1
  })
}

// Returns when the extra computer that a sale started would have started, if it did start one.
fn Search.extra_start(self, sale: Sale) -> Minute? {
  if sale.is_opening { @timeline.start_if_extra(try sale.timer) } else { none }
}

// Returns when the time that a sale bought begins. A late payment doesn't go back across a power
// cut to the night before.
fn Search.start_of(self, sale: Sale, before: Tally) -> Minute {
  noted = @evidence.book.payments[sale.payment].at
  timer = sale.timer else return noted

  // What starts an extra computer doesn't wait for the other one's time to run out.
  if @extra_start(sale) is some(started) { return started }
  var start = @timeline.start_of(timer, noted, before)

  // Friends spend their earlier time side by side. But if the notebook doesn't bear that out, it
  // may have been just one friend's, and the others' night began sooner.
  if @may_be_shared(sale, start)
      and @timeline.start_together(@evidence.book, timer, noted, before) is some(together) {
    start = if together >= noted - @evidence.slack { together } else { min(start, together) }
  }

  if start >= noted - @evidence.slack { return start }
  @missed_closing(timer, start, noted) else start
}

// What starts an extra computer is for tonight, whatever the others have.
fn Search.terms_of(self, sale: Sale, start: Minute, nights: Nights) -> List<Terms> {
  offers = @evidence.book.offers
  if @extra_start(sale) is not none { return Nights().terms(offers, @timers, start) }
  nights.terms(offers, @timers, start)
}

// Returns at least one reading, which has no parts if no price fits.
fn Search.readings(
  self,
  sale: Sale,
  start: Minute,
  terms: [Terms],
  before: Tally,
) -> List<Reading> {
  claim every reading in result {
    is_fairly_read(@evidence.book, sale.payment, start, terms, reading)
  }

  offers = @evidence.book.offers
  payment = @evidence.book.payments[sale.payment]
  var on_sale = List<Size>()
  if payment.offer is some(named) { on_sale.push(named) }
  for at, offer in offers {
    invariant every done in 0..at { offers[done].hours is not none or on_sale.has(done) }

    if @is_on_sale(offer, sale, start, before) { on_sale.push_unique(at) }
  }

  var found = prices.readings(offers, on_sale, payment.amount, start, terms)
  if payment.offer is some(named) { found.retain(reading => reading.parts[0].offer == named) }
  if found.is_empty() { found.push(Reading { parts: [] }) }
  found
}

fn Search.tally_after(self, sale: Sale, before: Tally, reading: Reading) -> Tally {
  carried = sale.timer.map(timer => @timeline.carried_to(timer, before)) else before
  Tally { ..carried, bought: carried.bought + reading.minutes() }
}

fn Search.extended(self, choice: Choice, sale: Sale, pick: Size, reading: Reading) -> Choice {
  claim result.picks == choice.picks + [pick]

  var next = copy choice
  next.tally = @tally_after(sale, choice.tally, reading)
  next.picks.push(pick)
  next.part_count += reading.parts.size
  for part in reading.parts {
    pool = @evidence.book.offers.find_where(offer => offer.hours == part.credit.hours)
      else panic("a part has its offer's hours")
    next.pools[pool] += part.credit.minutes
  }

  next
}

// Lower is better. Where the timers can't tell, it's the plainest sale, and then the most time.
fn Choice.preference(self) -> (Int, Int) { (@part_count, -@pools.sum()) }

// Lower is better: first a match with the timers, then the least unpaid use, then the preference.
// If a power cut ended the visit, a match is only chance, and counts for nothing.
fn Search.score(self, choice: Choice) -> (Bool, Int, (Int, Int)) {
  var credits = List<Credit>()
  for pool, minutes in choice.pools {
    if minutes > 0 {
      credits.push(Credit { minutes, hours: @evidence.book.offers[pool].hours })
    }
  }

  spent = ledger.settle(@timers, @evidence.book.outages, credits)
  is_match = not @uses.is_empty() and spent.unpaid() + spent.left.sum() <= close_enough
  (@is_cut_off or not is_match, spent.unpaid(), choice.preference())
}

// Counts the minutes of use by which pools could pay for them, listing the narrowest pool first.
fn Search.demand(self) -> Map<List<Size>, Int> {
  offers = @evidence.book.offers
  var narrowest_first = List.filled_by(offers.size, pool => Size(pool))
  narrowest_first.sort_by(
    pool => offers[pool].hours.map(hours => hours.size()) else minutes_per_day
  )

  var demand = Map<List<Size>, Int>()
  for use in @uses {
    demand.increment(narrowest_first.filter(pool => {
      Credit { minutes: 1, hours: offers[pool].hours }.applies_at(use.at)
    }))
  }

  demand
}

// Estimates how much use a choice pays for. It's much quicker than the ledger on a long visit.
fn Choice.coverage(self, demand: Map<List<Size>, Int>) -> Int {
  var left = copy @pools
  for pools, minutes in demand {
    var wanted = minutes
    for pool in pools {
      spent = min(wanted, left[pool])
      left[pool] -= spent
      wanted -= spent
    }
  }

  @pools.sum() - left.sum()
}

fn Search.best_picks(self, sales: [Sale]) -> List<Size> {
  claim result.size == sales.size

  var demand: Map<List<Size>, Int>? = none  // Most visits never need this.
  var choices: List<Choice> = [Choice { pools: List.filled(@evidence.book.offers.size, 0) }]
  for i, sale in sales {
    invariant every choice in choices { choice.picks.size == i }

    var longer = List<Choice>()
    for choice in choices {
      invariant every each in longer { each.picks.size == i + 1 }

      start = @start_of(sale, choice.tally)
      terms = @terms_of(sale, start, choice.nights)
      for pick, reading in @readings(sale, start, terms, choice.tally) {
        var next = @extended(choice, sale, pick, reading)
        next.nights.add(@evidence.book.offers, @timers, start, terms, reading)
        longer.push(next)
      }
    }

    longer.sort_by(choice => (choice.preference(), choice.pools[..]))
    var seen = Set<List<Size>>()
    choices.clear()
    for choice in take longer {
      if seen.add(choice.pools) { choices.push(choice) }
    }

    if choices.size > search_width {
      counted = demand.take() else @demand()
      choices.sort_by_int(choice => -choice.coverage(counted))
      choices.truncate(search_width)
      demand = counted
    }
  }

  best = choices.min_by(choice => @score(choice)) else panic("every payment has a reading")
  best.picks
}

// Counts the stretches that have this minute of this session.
pub spec fn times_unpaid(unpaid: [UnpaidUse], session: Size, at: Int) -> Int {
  unpaid.count(use => use.session == session and use.span.from <= at < use.span.until)
}

fn Evidence.settle_sales(self, sessions: [Size], sales: [Sale]) -> Visit {
  claim is_settled(result, @book) and result.sessions == sessions and result.brought.is_empty()
  claim result.purchases.size == sales.size
  claim every i, purchase in result.purchases { purchase.payment == sales[i].payment }
  claim every sold: Size {
    times_sold(result, sold) == sales.count(sale => sale.payment == sold)
  }

  claim if sales.all(sale => sale.timer is not none) {
    ignores_cuts(result.purchases, sessions, self)
  }

  timers = sessions.map(session => @book.sessions[session].span)
  last = timers.max_by(timer => timer.until)
  search = Search {
    evidence: self,
    timers,
    uses: ledger.powered_uses(timers, @book.outages),
    timeline: Timeline(@book, @placing, sessions, @slack),
    is_cut_off: last is some(timer) and @book.cut_that_ended(timer) is not none,
  }

  var purchases = List<Purchase>(), tally = Tally {}, nights = Nights()
  for i, pick in search.best_picks(sales) {
    invariant purchases.size == i
    invariant every done, purchase in purchases {
      done < sales.size
        and purchase.payment == sales[done].payment
        and is_fairly_sold(purchase, @book)
    }

    invariant tally.bought == total_bought(purchases) and tally.bought >= 0
    invariant if timeline.is_unbroken(@book, sessions, @slack) { tally.skipped == 0 }
    invariant if sales.all(sale => sale.timer is not none) {
      ignores_cuts(purchases, sessions, self)
    }

    start = search.start_of(sales[i], tally)
    terms = search.terms_of(sales[i], start, nights)
    var others = search.readings(sales[i], start, terms, tally)
    reading = others.remove(pick)
    tally = search.tally_after(sales[i], tally, reading)
    nights.add(@book.offers, timers, start, terms, reading)
    purchases.push(Purchase { payment: sales[i].payment, start, terms, reading, left: [], others })
  }

  spend(@book, sessions, [], purchases)
}

// Settles these sessions as one customer's, with the payments that were made at them.
pub fn Evidence.settle(self, sessions: [Size]) -> Visit {
  claim is_settled(result, @book) and result.sessions == sessions and result.brought.is_empty()
  claim has_its_payments(result, @placing)

  // The purchases are in the notebook's order, and each begins as those before it run out.
  claim every i in 1..result.purchases.size {
    result.purchases[i - 1].payment <= result.purchases[i].payment
  }

  claim ignores_cuts(result.purchases, sessions, self)

  var sales = List<Sale>()
  for timer, session in sessions {
    invariant sales.all(sale => sale.timer is not none)

    invariant every sold: Size {
      sales.count(sale => sale.payment == sold)
        == sessions[..timer].sum(done => placed_at(@placing, done, sold))
    }

    spec before = sales
    payments = @placing.sessions[session].payments
    for i, payment in payments {
      invariant every sold: Size {
        sales.count(sale => sale.payment == sold)
          == before.count(sale => sale.payment == sold) + payments[..i].count_of(sold)
      }

      is_opening = i == 0 and @placing.sessions[session].has_opening
      sales.push(Sale { payment, timer, is_opening })
    }
  }

  sales.sort_by(sale => sale.payment)
  @settle_sales(sessions, sales)
}

// Settles a named customer's sessions as one visit. Each group's payments are read by themselves,
// and then all the time that they bought is shared, along with what was brought.
pub fn Evidence.settle_groups(
  self,
  sessions: [Size],
  groups: [List<Size>],
  owed_lines: [Size],
) -> Visit {
  proved require is_permutation(groups.flat_map(group => group), sessions)
  claim lines_of(result) == owed_lines
  claim is_settled(result, @book) and result.sessions == sessions
  claim has_its_payments(result, @placing)

  // Each purchase is just as it is when its group is settled alone.
  claim every group in groups {
    every alone in @settle(group).purchases { settled.has_purchase(result, alone) }
  }

  // Spending is the slow part of a long visit, so it's only done again if it could differ.
  if groups is [only] and only == sessions and owed_lines.is_empty() { return @settle(only) }

  var purchases = List<Purchase>()
  for i, group in groups {
    invariant every sold: Size {
      purchases.count(purchase => purchase.payment == sold)
        == groups[..i].flat_map(done => done).sum(session => placed_at(@placing, session, sold))
    }

    invariant every done in groups[..i] {
      every alone in @settle(done).purchases { purchases.has(alone) }
    }

    purchases.extend(@settle(group).purchases)
  }

  purchases.sort_by(purchase => purchase.payment)
  spec sorted = purchases
  visit = spend(@book, sessions, owed_lines, purchases)

  // Spending changes only what's left of each purchase.
  prove every sold: Size {
    times_sold(visit, sold) == sorted.count(purchase => purchase.payment == sold)
  }

  visit
}

// Returns a visit with no sessions, in which all that the payment bought is still owed.
pub fn Evidence.settle_unplaced(self, payment: Size) -> Visit {
  claim is_settled(result, @book) and result.sessions.is_empty() and result.brought.is_empty()
  claim every sold: Size { times_sold(result, sold) == Int(sold == payment) }

  @settle_sales([], [Sale { payment, timer: none }])
}

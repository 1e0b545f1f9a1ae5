// Decides what each of a visit's payments bought, by searching the combinations of their readings
// for the one that fits the timers best.
import ./book { close_enough }
import ./clock { Minute, Span, minutes_per_day }
import ./computers { side_by_side }
import ./evidence { Evidence }
import ./ledger { Credit }
import ./nights { Nights }
import ./prices { Reading, Terms }
import ./settled { ignores_cuts, is_fairly_read, is_fairly_sold, total_bought }
import ./timeline { Tally, Timeline }
import ./visit { Purchase }

// How many combinations of readings are kept after each payment. Only a visit with a great many
// payments has more, and then those that cover the most use are kept.
const search_width = 200

// A payment, and the position among the visit's sessions of the one that it was made at, if any.
// `is_opening` says that it was the first there, and was made as that session started.
pub data Sale { payment: Size, timer: Size?, is_opening: Bool = false }

// The facts about one visit that stay the same whatever was bought.
type Search {
  evidence: read Evidence,
  timers: [Span],
  uses: List<ledger.Use>,
  timeline: Timeline,
  is_cut_off: Bool,
}

fn Search.new(evidence: Evidence, sessions: [Size], timers: [Span]) -> Search {
  book = evidence.book
  last = timers.max_by(timer => timer.until)
  Search {
    evidence,
    timers,
    uses: ledger.powered_uses(timers, book.outages),
    timeline: Timeline(book, evidence.placing, sessions, evidence.slack),
    is_cut_off: last is some(timer) and book.cut_that_ended(timer) is not none,
  }
}

// All that the sales so far can change about the next one.
type Progress { tally: Tally = Tally {}, nights: Nights = Nights() }

// What a sale could buy, after some progress. `terms` lines up with the price list.
type Quote { start: Minute, terms: List<Terms>, readings: List<Reading> }

// A reading for each payment so far, as its position in that payment's quote. Credits with the same
// hours are interchangeable, so they're added up, under the first offer with those hours.
type Choice {
  picks: List<Size> = [],
  pools: List<Size>,
  part_count: Size = 0,
  progress: Progress = Progress {},
}

// An offer with hours is on sale during them and just before, or to a customer who stays into them.
// That includes one who was cut off until then, if what they had bought would have lasted.
fn Search.is_on_sale(self, offer: prices.Offer, sale: Sale, start: Minute, before: Tally) -> Bool {
  hours = offer.hours else return true
  opens = start + hours.opens_in(start)
  closes = start + hours.closes_in(start)
  opens - start <= @evidence.slack
    or @timers.any(timer => timer.until > opens and timer.from < closes)
    or (sale.timer is some(timer) and @timeline.lasts_into(timer, before, opens, closes))
}

// Returns when an offer that's on sale at `noted` closed after `start`, if that was in a power cut
// or before this timer began.
fn Search.missed_closing(self, timer: Size, start: Minute, noted: Minute) -> Minute? {
  book = @evidence.book
  closings = book.offers.filter_map(offer => {
    hours = try offer.hours
    closes = start + hours.closes_in(start)
    if closes > noted or hours.opens_in(noted) > @evidence.slack { return none }
    was_away = closes <= @timers[timer].from or book.outages.any(cut => cut.has(closes))
    if was_away { Minute.of(closes) } else { none }
  })

  closings.max()
}

// Whether a sale is enough for packages on more than one of the computers.
fn Search.may_be_shared(self, sale: Sale, start: Minute) -> Bool {
  amount = @evidence.book.payments[sale.payment].amount
  @evidence.book.offers.any(offer => {
    offer.kind is :package(_)
      and amount >= offer.price * 2
      and offer.hours is some(hours)
      and side_by_side(@timers, hours, start) > 1
  })
}

// Returns when the extra computer that a sale started would have started, if it did start one.
fn Search.extra_start(self, sale: Sale) -> Minute? {
  if sale.is_opening { @timeline.start_if_extra(try sale.timer) } else { none }
}

// Returns when the time that a sale bought begins. A late payment doesn't go back across a power
// cut to the night before.
fn Search.start_of(self, sale: Sale, before: Tally) -> Minute {
  noted = @evidence.book.payments[sale.payment].at
  timer = sale.timer else return noted

  // What starts an extra computer doesn't wait for the other one's time to run out.
  if @extra_start(sale) is some(started) { return started }
  var start = @timeline.start_of(timer, noted, before)

  // Friends spend their earlier time side by side. But if the notebook doesn't bear that out, it
  // may have been just one friend's, and the others' night began sooner.
  if @may_be_shared(sale, start)
      and @timeline.start_together(@evidence.book, timer, noted, before) is some(together) {
    start = if together >= noted - @evidence.slack { together } else { min(start, together) }
  }

  if start >= noted - @evidence.slack { return start }
  @missed_closing(timer, start, noted) else start
}

// What starts an extra computer is for tonight, whatever the others have.
fn Search.terms_of(self, sale: Sale, start: Minute, nights: Nights) -> List<Terms> {
  offers = @evidence.book.offers
  if @extra_start(sale) is not none { return Nights().terms(offers, @timers, start) }
  nights.terms(offers, @timers, start)
}

// Returns at least one reading, which has no parts if no price fits.
fn Search.readings(
  self,
  sale: Sale,
  start: Minute,
  terms: [Terms],
  before: Tally,
) -> List<Reading> {
  claim every reading in result {
    is_fairly_read(@evidence.book, sale.payment, start, terms, reading)
  }

  offers = @evidence.book.offers
  payment = @evidence.book.payments[sale.payment]
  var on_sale = List<Size>()
  if payment.offer is some(named) { on_sale.push(named) }
  for at, offer in offers {
    invariant every done in 0..at { offers[done].hours is not none or on_sale.has(done) }

    if @is_on_sale(offer, sale, start, before) { on_sale.push_unique(at) }
  }

  var found = prices.readings(offers, on_sale, payment.amount, start, terms)
  if payment.offer is some(named) { found.retain(reading => reading.parts[0].offer == named) }
  if found.is_empty() { found.push(Reading { parts: [] }) }
  found
}

// `best_picks` and `read_sales` each walk through the sales, and a pick only means the same reading
// to both if they get the same quotes. So they take each step by `quote` and `advance`, and nothing
// else.
fn Search.quote(self, sale: Sale, before: Progress) -> Quote {
  start = @start_of(sale, before.tally)
  terms = @terms_of(sale, start, before.nights)
  readings = @readings(sale, start, terms, before.tally)
  Quote { start, terms, readings }
}

fn Search.advance(self, edit progress: Progress, sale: Sale, quote: Quote, pick: Size) {
  reading = quote.readings[pick]
  carried = sale.timer.map(timer => @timeline.carried_to(timer, progress.tally)) else progress.tally
  progress.tally = Tally { ..carried, bought: carried.bought + reading.minutes() }
  progress.nights.add(@evidence.book.offers, @timers, quote.start, quote.terms, reading)
}

fn Search.extended(self, choice: Choice, sale: Sale, quote: Quote, pick: Size) -> Choice {
  claim result.picks == choice.picks + [pick]

  var next = copy choice
  @advance(edit next.progress, sale, quote, pick)
  next.picks.push(pick)
  parts = quote.readings[pick].parts
  next.part_count += parts.size
  for part in parts {
    pool = @evidence.book.offers.find_where(offer => offer.hours == part.credit.hours)
      else panic("a part has its offer's hours")
    next.pools[pool] += part.credit.minutes
  }

  next
}

// Lower is better. Where the timers can't tell, it's the plainest sale, and then the most time.
fn Choice.preference(self) -> (Int, Int) { (@part_count, -@pools.sum()) }

// Lower is better: first a match with the timers, then the least unpaid use, then the preference.
// If a power cut ended the visit, a match is only chance, and counts for nothing.
fn Search.score(self, choice: Choice) -> (Bool, Int, (Int, Int)) {
  var credits = List<Credit>()
  for pool, minutes in choice.pools {
    if minutes > 0 {
      credits.push(Credit { minutes, hours: @evidence.book.offers[pool].hours })
    }
  }

  spent = ledger.settle(@timers, @evidence.book.outages, credits)
  is_match = not @uses.is_empty() and spent.unpaid() + spent.left.sum() <= close_enough
  (@is_cut_off or not is_match, spent.unpaid(), choice.preference())
}

// Counts the minutes of use by which pools could pay for them, listing the narrowest pool first.
fn Search.demand(self) -> Map<List<Size>, Int> {
  offers = @evidence.book.offers
  var narrowest_first = List.filled_by(offers.size, pool => Size(pool))
  narrowest_first.sort_by(
    pool => offers[pool].hours.map(hours => hours.size()) else minutes_per_day
  )

  var demand = Map<List<Size>, Int>()
  for use in @uses {
    demand.increment(narrowest_first.filter(pool => {
      Credit { minutes: 1, hours: offers[pool].hours }.applies_at(use.at)
    }))
  }

  demand
}

// Estimates how much use a choice pays for. It's much quicker than the ledger on a long visit.
fn Choice.coverage(self, demand: Map<List<Size>, Int>) -> Int {
  var left = copy @pools
  for pools, minutes in demand {
    var wanted = minutes
    for pool in pools {
      spent = min(wanted, left[pool])
      left[pool] -= spent
      wanted -= spent
    }
  }

  @pools.sum() - left.sum()
}

fn Search.best_picks(self, sales: [Sale]) -> List<Size> {
  claim result.size == sales.size

  var demand: Map<List<Size>, Int>? = none  // Most visits never need this.
  var choices: List<Choice> = [Choice { pools: List.filled(@evidence.book.offers.size, 0) }]
  for i, sale in sales {
    invariant every choice in choices { choice.picks.size == i }

    var longer = List<Choice>()
    for choice in choices {
      invariant every each in longer { each.picks.size == i + 1 }

      quote = @quote(sale, choice.progress)
      for pick in 0..quote.readings.size { longer.push(@extended(choice, sale, quote, pick)) }
    }

    // Choices with the same pools pay for the same minutes, so only the preferred one is kept, or
    // else the search would grow with every payment. Their progress isn't compared. It can differ,
    // as when an hourly rate has a package's hours and gives as much, and a later sale may then buy
    // less than it would have after the one that's dropped.
    longer.sort_by(choice => (choice.preference(), choice.pools[..]))
    var seen = Set<List<Size>>()
    choices.clear()
    for choice in take longer {
      if seen.add(choice.pools) { choices.push(choice) }
    }

    if choices.size > search_width {
      counted = demand.take() else @demand()
      choices.sort_by_int(choice => -choice.coverage(counted))
      choices.truncate(search_width)
      demand = counted
    }
  }

  best = choices.min_by(choice => @score(choice)) else panic("every payment has a reading")
  best.picks
}

// Returns a purchase for each sale. None has been spent yet, so its `left` is empty.
pub fn read_sales(evidence: Evidence, sessions: [Size], sales: [Sale]) -> List<Purchase> {
  claim result.size == sales.size
  claim every i, purchase in result {
    purchase.payment == sales[i].payment and is_fairly_sold(purchase, evidence.book)
  }

  claim if sales.all(sale => sale.timer is not none) { ignores_cuts(result, sessions, evidence) }

  timers = sessions.map(session => evidence.book.sessions[session].span)
  search = Search(evidence, sessions, timers)
  var purchases = List<Purchase>(), progress = Progress {}
  for i, pick in search.best_picks(sales) {
    invariant purchases.size == i
    invariant every done, purchase in purchases {
      done < sales.size
        and purchase.payment == sales[done].payment
        and is_fairly_sold(purchase, evidence.book)
    }

    invariant progress.tally.bought == total_bought(purchases) and progress.tally.bought >= 0
    invariant if timeline.is_unbroken(evidence.book, sessions, evidence.slack) {
      progress.tally.skipped == 0
    }

    invariant if sales.all(sale => sale.timer is not none) {
      ignores_cuts(purchases, sessions, evidence)
    }

    quote = search.quote(sales[i], progress)
    search.advance(edit progress, sales[i], quote, pick)
    Quote { start, terms, readings } = take quote
    var others = take readings
    reading = others.remove(pick)
    purchases.push(Purchase { payment: sales[i].payment, start, terms, reading, left: [], others })
  }

  purchases
}

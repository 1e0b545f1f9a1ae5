// Works out what an amount of money could buy from the price list.
import ./clock { Hours, Minute, minutes_per_day }
import ./ledger { Credit }

pub type Money = Decimal(2)

// The upper limit is far beyond any real sale, and keeps the sums from overflowing.
pub type Amount = Money where 0 < it <= 100_000_000

pub type Length = Int where 1 <= it <= 1 << 40

// How many computers share an offer's packages. It's 1 for an offer with no hours.
pub type Computers = Int where 1 <= it

// How an offer's packages are sold to one visit. They're for the next night if each of its
// computers already has tonight.
pub data Terms { computers: Computers = 1, is_next_night: Bool = false }

// An hourly rate sells any fraction of an hour. A package is only sold whole.
pub type Kind = hourly | package(minutes: Length)

// A line of the price list.
pub data Offer { name: Text, price: Amount, kind: Kind, hours: Hours? = none }

// The share of a payment that went on one offer. `offer` is its position in the price list.
pub data Part { offer: Size, cost: Amount, credit: Credit }

// One way to spend the whole of a payment.
pub data Reading { parts: List<Part> }

pub fn Reading.minutes(self) -> Int { @parts.sum(part => part.credit.minutes) }

pub fn Reading.has_hours(self) -> Bool { @parts.any(part => part.credit.hours is not none) }

// Whether this gets more time than `other` for the same money on the same offer, as a night package
// does by starting sooner.
pub fn Reading.outlasts(self, other: Reading) -> Bool {
  @parts.any(long => other.parts.any(short => {
    long.offer == short.offer
      and long.cost == short.cost
      and long.credit.minutes > short.credit.minutes
  }))
}

// The minutes from `start` until the hours close, or all of them if they aren't open yet.
pub spec fn rest_of_night(hours: Hours, start: Int) -> Int {
  length = (hours.closes - hours.opens).floor_mod(minutes_per_day)
  gone = (start - hours.opens).floor_mod(minutes_per_day)
  if gone < length { length - gone } else { length }
}

// The next night is sold whole.
spec fn night_on_sale(hours: Hours, start: Int, terms: Terms) -> Int {
  rest_of_night(hours, if terms.is_next_night { hours.opens } else { start })
}

// The minutes that `count` packages give one computer, in a night that has `night` minutes left.
spec fn share_of(count: Int, length: Int, night: Int) -> Int { min(count * length, night) }

// The price list's rule: the minutes that `cents` buys from `start`, or 0 if it doesn't fit.
// Packages with hours are shared among the computers, so that none has two more than another.
pub spec fn minutes_sold(offer: Offer, cents: Int, start: Int, terms: Terms) -> Int {
  :package(length) = offer.kind else return cents * 60 / offer.price.units
  if cents % offer.price.units != 0 { return 0 }
  count = cents / offer.price.units
  hours = offer.hours else return count * length
  night = night_on_sale(hours, start, terms)
  computers = terms.computers
  fewest = count / computers
  with_more = count % computers
  most = if with_more == 0 { fewest } else { fewest + 1 }
  if (most - 1) * length >= night { return 0 }
  with_more * share_of(most, length, night)
    + (computers - with_more) * share_of(fewest, length, night)
}

// Friends who split a payment evenly get just what each would have for their part of it alone.
pub proof fn each_gets_as_much(offer: Offer, packages: Size, start: Int, terms: Terms) {
  require offer.kind is :package(_)
  claim minutes_sold(offer, terms.computers * packages * offer.price.units, start, terms)
    == terms.computers
      * minutes_sold(offer, packages * offer.price.units, start, Terms { ..terms, computers: 1 })
}

// The reading spends all of `amount`, and each part has the time and the hours that its offer
// gives.
pub spec fn is_priced(
  reading: Reading,
  offers: [Offer],
  amount: Amount,
  start: Int,
  terms: [Terms],
) -> Bool {
  reading.parts.sum(part => part.cost.units) == amount.units and every part in reading.parts {
    part.offer < offers.size
      and part.offer < terms.size
      and part.credit.hours == offers[part.offer].hours
      and part.credit.minutes
        == minutes_sold(offers[part.offer], part.cost.units, start, terms[part.offer])
      and part.credit.minutes > 0
  }
}

// Returns what `amount` would buy if a package could be sold in part, and was never cut short.
pub fn Offer.minutes_at_its_rate(self, amount: Amount) -> Int {
  length = if @kind is :package(minutes) { minutes } else { 60 }
  Int(i128(amount.units) * length / @price.units)
}

// Returns the most that a package can give a computer from `start`, which is the rest of one night.
fn Offer.minutes_available(self, start: Minute, terms: Terms) -> Int? {
  claim if @hours is some(hours) {
    result == night_on_sale(hours, start, terms)
  } else {
    result is none
  }

  // A package for tonight that begins in its hours can last to their very end, and no longer.
  claim if not terms.is_next_night
      and @hours is some(hours)
      and hours.has(start)
      and result is some(minutes) {
    every at: Minute {
      if start <= at <= start + minutes { hours.has(at) == (at < start + minutes) }
    }
  }

  hours = try @hours
  if terms.is_next_night { hours.size() } else { min(hours.closes_in(start), hours.size()) }
}

// Counts the computers on which the packages that `cost` buys last until their hours close.
pub fn Offer.computers_until_close(self, cost: Amount, start: Minute, terms: Terms) -> Size {
  :package(length) = @kind else return 0
  available = @minutes_available(start, terms) else return 0
  falling_short = terms.computers * (available.ceil_div(length) - 1)
  max(cost.units / @price.units - falling_short, 0)
}

// Returns the minutes that `cost` buys from `start`, or none if it can't all go on this offer.
pub fn Offer.minutes_for(self, cost: Amount, start: Minute, terms: Terms) -> Int? {
  claim (result else 0) == minutes_sold(self, cost.units, start, terms) and result != 0

  // Nobody gets time that they didn't pay for. They lose less than a minute on an hourly rate, and
  // nothing on a package unless the night ends first, on one of the computers or on all of them.
  claim if result is some(minutes) {
    match @kind {
      :hourly => minutes * @price.units <= cost.units * 60 < (minutes + 1) * @price.units
      :package(length) => {
        minutes * @price.units == cost.units * length
          or (minutes * @price.units < cost.units * length
            and @hours is some(hours)
            and night_on_sale(hours, start, terms)
              <= minutes
              <= terms.computers * night_on_sale(hours, start, terms))
      }
    }
  }

  match @kind {
    :hourly => {
      minutes = cost.units * 60 / @price.units
      if minutes > 0 { minutes } else { none }
    }
    :package(length) => {
      if cost.units % @price.units != 0 { return none }
      count = cost.units / @price.units
      available = @minutes_available(start, terms) else return count * length
      computers = terms.computers

      // Nobody buys one more package when the night ends before it would begin.
      if (count - 1) / computers * length >= available { return none }
      share = count / computers * length
      with_more = count % computers
      with_more * min(share + length, available) + (computers - with_more) * min(share, available)
    }
  }
}

// Returns the cost of as many whole packages as `amount` buys, or none if that's no packages.
fn Offer.cost_of_most_packages(self, amount: Amount, start: Minute, terms: Terms) -> Amount? {
  :package(length) = @kind else return none
  var count = amount.units / @price.units
  if @minutes_available(start, terms) is some(available) {
    count = min(count, terms.computers * available.ceil_div(length))
  }

  Amount.of(@price * count)
}

fn buy(offers: [Offer], offer: Size, cost: Amount, start: Minute, terms: [Terms]) -> Part? {
  minutes = try offers[offer].minutes_for(cost, start, terms[offer])
  Part { offer, cost, credit: Credit { minutes, hours: offers[offer].hours } }
}

// Returns each way to spend `amount` on time that begins at `start`: all on one offer, or on as
// many of one package as it buys and the rest on one other offer. `on_sale` has positions in
// `offers`, and `terms` lines up with them.
pub fn readings(
  offers: [Offer],
  on_sale: [Size],
  amount: Amount,
  start: Minute,
  terms: [Terms],
) -> List<Reading> {
  require terms.size == offers.size

  // No money is spent twice or left over, and each part has just the minutes and the hours that its
  // offer gives.
  claim every reading in result { is_priced(reading, offers, amount, start, terms) }

  // No offer that the whole amount fits is overlooked.
  claim every offer in on_sale {
    if offer < offers.size and minutes_sold(offers[offer], amount.units, start, terms[offer]) > 0 {
      any reading in result { reading.parts.size == 1 and reading.parts[0].offer == offer }
    }
  }

  var found = List<Reading>()
  for first in on_sale {
    if buy(offers, first, amount, start, terms) is some(whole) {
      found.push(Reading { parts: [whole] })
      continue
    }

    cost = offers[first].cost_of_most_packages(amount, start, terms[first]) else continue
    packages = buy(offers, first, cost, start, terms) else panic("whole packages can be bought")
    rest = Amount.of(amount - cost) else panic("the packages didn't take the whole amount")
    for second in on_sale {
      if second == first { continue }
      extra = buy(offers, second, rest, start, terms) else continue
      if not found.has(Reading { parts: [extra, packages] }) {
        found.push(Reading { parts: [packages, extra] })
      }
    }
  }

  found
}

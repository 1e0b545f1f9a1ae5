// Spends a customer's credit on their sessions, a minute at a time. Other modules guess whose
// sessions they are and what was bought, but every figure for time comes from here.
import ./clock { Hours, Minute, Span, is_outside, minutes_outside }

// Time that was bought. With `hours`, it can only be used during them.
pub data Credit { minutes: Size, hours: Hours? = none }

// One minute on one computer. `timer` is its session's position among the customer's.
pub data Use { timer: Size, at: Minute }

// `payers[i]` is the position of the credit that paid for `uses[i]`, or none if it's unpaid.
// `left[c]` is what remains of credit c.
pub data Ledger { uses: List<Use>, payers: List<Size?>, left: List<Size> }

pub fn Ledger.unpaid(self) -> Size { @payers.count(payer => payer is none) }

pub fn Credit.applies_at(self, at: Minute) -> Bool {
  claim result == not (@hours is some(limited) and not limited.has(at))

  if @hours is some(hours) { hours.has(at) } else { true }
}

// The credit with the lowest rank is spent first. That's the one whose hours close soonest, or are
// shortest, so that credit for any time is kept for the minutes that nothing else can pay for.
fn Credit.rank_at(self, at: Minute) -> (Int, Int) {
  hours = @hours else return (Int.max_value(), 0)
  (hours.closes_in(at), hours.size())
}

// Returns the position of the credit that pays for a minute. Among equals, it's the first.
fn choose_payer(credits: [Credit], left: [Size], at: Minute) -> Size? {
  require left.size == credits.size
  claim if result is some(c) {
    c < credits.size and left[c] > 0 and credits[c].applies_at(at)
  }

  claim if result is none {
    every c in 0..credits.size { left[c] == 0 or not credits[c].applies_at(at) }
  }

  var best: Size? = none
  for c, credit in credits {
    if left[c] == 0 or not credit.applies_at(at) { continue }
    if best is some(other) and credits[other].rank_at(at) <= credit.rank_at(at) { continue }
    best = c
  }

  best
}

spec fn has_every_powered_minute(uses: [Use], timers: [Span], outages: [Span]) -> Bool {
  every timer, span in timers {
    every at in span.from..span.until {
      uses.has(Use { timer, at }) or any outage in outages { outage.from <= at < outage.until }
    }
  }
}

pub spec fn is_in_order(uses: [Use]) -> Bool {
  every j in 0..uses.size {
    every i in 0..j {
      uses[i].timer < uses[j].timer or (uses[i].timer == uses[j].timer and uses[i].at < uses[j].at)
    }
  }
}

// Counts the minutes from `from` to `until` that are in `hours`, and that the power was on for.
pub spec fn powered_in(hours: Hours, outages: [Span], from: Int, until: Int) -> Int {
  range_list(from, until).count(at => hours.is_open(at) and is_outside(outages, at))
}

// The minutes that have been spent of all the credits that are limited to `hours`.
pub spec fn spent_of(hours: Hours, credits: [Credit], left: [Size]) -> Int {
  range_list(0, credits.size).sum(c => spent_of_one(hours, credits, left, c))
}

pub spec fn spent_of_one(hours: Hours, credits: [Credit], left: [Size], c: Int) -> Int {
  if credits.get(c) is some(credit) and credit.hours == hours {
    credit.minutes - (left.get(c) else 0)
  } else {
    0
  }
}

// Returns the minutes for which the timers ran and the power was on.
pub fn powered_uses(timers: [Span], outages: [Span]) -> List<Use> {
  claim result.size == timers.sum(timer => minutes_outside(outages, timer.from, timer.until))
  claim every hours: Hours {
    result.count(use => hours.is_open(use.at))
      == timers.sum(timer => powered_in(hours, outages, timer.from, timer.until))
  }

  var uses = List<Use>()
  for timer, span in timers {
    invariant uses.size
      == timers[..timer].sum(done => minutes_outside(outages, done.from, done.until))

    invariant every hours: Hours {
      uses.count(use => hours.is_open(use.at))
        == timers[..timer].sum(done => powered_in(hours, outages, done.from, done.until))
    }

    spec before = uses
    cuts = outages.filter(outage => outage.overlaps(span))
    for at in span.from..span.until {
      invariant uses.size == before.size + minutes_outside(outages, span.from, at)
      invariant every hours: Hours {
        uses.count(use => hours.is_open(use.at))
          == before.count(use => hours.is_open(use.at)) + powered_in(hours, outages, span.from, at)
      }

      if not cuts.any(cut => cut.has(at)) { uses.push(Use { timer, at }) }
    }
  }

  uses
}

// Pays for one timer after another, each from its start, so a late payment settles what was used
// before it. With two computers at once, the first timer is paid for to its end, and the second may
// be left unpaid though it ended sooner.
pub fn settle(timers: [Span], outages: [Span], credits: [Credit]) -> Ledger {
  // Each bought minute pays for one minute of use, or else is left.
  claim result.payers.size == result.uses.size and result.left.size == credits.size
  claim every c in 0..credits.size {
    result.payers.count(payer => payer == c) + result.left[c] == credits[c].minutes
  }

  claim result.uses.size - result.payers.count(payer => payer is none) + result.left.sum()
    == credits.sum(credit => credit.minutes)

  // Only a minute when a timer ran and the power was on is charged.
  claim every use in result.uses {
    use.timer < timers.size
      and timers[use.timer].from <= use.at < timers[use.timer].until
      and every outage in outages { use.at < outage.from or use.at >= outage.until }
  }

  // Each such minute is there, and only once.
  claim has_every_powered_minute(result.uses, timers, outages)
  claim is_in_order(result.uses)
  claim result.uses.size == timers.sum(timer => minutes_outside(outages, timer.from, timer.until))

  // A credit pays only during its hours.
  claim every i, payer in result.payers {
    if payer is some(c) {
      c < credits.size and credits[c].applies_at(result.uses[i].at)
    }
  }

  claim every hours: Hours {
    spent_of(hours, credits, result.left)
      <= timers.sum(timer => powered_in(hours, outages, timer.from, timer.until))
  }

  // No minute is unpaid while credit that could pay for it is left.
  claim every i, payer in result.payers {
    if payer is none {
      every c in 0..credits.size {
        result.left[c] == 0 or not credits[c].applies_at(result.uses[i].at)
      }
    }
  }

  uses = powered_uses(timers, outages)
  var payers = List<Size?>(), left = credits.map(credit => credit.minutes)
  for i, use in uses {
    invariant every hours: Hours {
      spent_of(hours, credits, left) <= uses[..i].count(done => hours.is_open(done.at))
    }

    payer = choose_payer(credits, left, use.at)
    if payer is some(c) {
      spec before = left
      left[c] -= 1
      prove every hours: Hours {
        spent_of(hours, credits, left)
          == spent_of(hours, credits, before) + Int(credits[c].hours == hours)
      } by {
        sum_differs_at(
          range_list(0, credits.size),
          c,
          each => spent_of_one(hours, credits, left, each),
          each => spent_of_one(hours, credits, before, each),
        )
      }
    }

    payers.push(payer)
  }

  Ledger { uses, payers, left }
}

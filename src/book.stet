// What the owner typed in, once it has been checked.
import ./clock { Minute, Span, are_apart, minutes_outside, shared_minutes }
import ./ledger { Credit }
import ./prices { Amount, Offer }

// A line of the notebook. `at` is rough. `offer` is a position in the price list, if the notebook
// says what was sold.
pub data Payment { at: Minute, seat: Text, amount: Amount, offer: Size? = none }

// What one computer's timer logged, from its start to its stop.
pub data Session { span: Span, seat: Text, customer: Text? = none }

// Time that a customer brings from an earlier closing, and when and where they were last seen.
pub data OwedLine { at: Minute, seat: Text, credit: Credit, customer: Text }

pub data Shift { span: Span, attendant: Text }

// Each one ends by the time that the next begins.
pub type Shifts = List<Shift>
  where every i in 1..it.size { it[i - 1].span.until <= it[i].span.from }

pub type Outages = List<Span> where every i in 1..it.size { it[i - 1].until <= it[i].from }

pub type Days = Int where 1 <= it <= 9999

// All but the offers are in order of time, and no two sessions on one seat overlap.
pub data Book {
  offers: List<Offer> = [],
  payments: List<Payment> = [],
  sessions: List<Session> = [],
  owed_lines: List<OwedLine> = [],
  shifts: Shifts = [],
  outages: Outages = [],
  keep: Days? = none,  // With none, time is kept for ever.
}

// Whether a customer who was last seen on one day has lost their time by another.
pub fn Book.is_past_keeping(self, last_seen: Int, today: Int) -> Bool {
  @keep is some(days) and today - last_seen > days
}

// Reads a clock that stops during power cuts. Waits are measured on it, so that a power cut doesn't
// separate a customer from their payment or their credit.
pub fn Book.powered_time(self, at: Minute) -> Minute {
  at - @outages.sum(outage => (at - outage.from).clamp(0, outage.size()))
}

// Returns the power cuts that overlap or touch these times.
fn Book.outages_during(self, from: Int, until: Int) -> [Span] {
  claim every cut in result {
    @outages.has(cut) and cut.until >= from and cut.from <= until
  }

  claim every cut in @outages {
    if cut.until >= from and cut.from <= until { result.has(cut) }
  }

  claim are_apart(result)
  claim result.sum(cut => shared_minutes(cut, from, until))
    == @outages.sum(cut => shared_minutes(cut, from, until))

  proof clock.neighbors_suffice(@outages)
  later = @outages[@outages.partition_point(outage => outage.until < from)..]
  later[..later.partition_point(outage => outage.from <= until)]
}

pub fn Book.powered_minutes(self, span: Span) -> Int {
  claim result == minutes_outside(@outages, span.from, span.until)

  proof clock.outside_is_the_rest(@outages, span.from, span.until)
  cuts = @outages_during(span.from, span.until)
  span.size() - cuts.sum(cut => min(cut.until, span.until) - max(cut.from, span.from))
}

// Returns how long the power was on from one time to another, or 0 if that isn't later.
pub fn Book.powered_wait(self, from: Minute, until: Minute) -> Int {
  claim result == minutes_outside(@outages, from, until)

  if from < until { @powered_minutes(Span { from, until }) } else { 0 }
}

// Each session starts after the one before it ends, and the power is on for at most `wait` between.
pub spec fn Book.has_no_absence(self, sessions: [Size], wait: Int) -> Bool {
  every session in sessions { session < @sessions.size } and every i in 1..sessions.size {
    stopped = @sessions[sessions[i - 1]].span.until
    restarted = @sessions[sessions[i]].span.from
    stopped <= restarted and minutes_outside(@outages, stopped, restarted) <= wait
  }
}

// Splits the sessions wherever the power is on for longer than `wait` with no timer running.
pub fn Book.split_at_absences(self, sessions: [Size], wait: Int) -> List<List<Size>> {
  claim result.flat_map(part => part) == sessions
  claim if @has_no_absence(sessions, wait) { result.size == 1 and result[0] == sessions }

  var parts = List<List<Size>>(), first = 0, stopped: Minute? = none
  for i, session in sessions {
    invariant if @has_no_absence(sessions, wait) {
      first == 0
        and parts.is_empty()
        and if i == 0 { stopped is none } else { stopped == @sessions[sessions[i - 1]].span.until }
    }

    span = @sessions[session].span
    if stopped is some(at) and @powered_wait(at, span.from) > wait {
      parts.push(copy sessions[first..i])
      first = i
    }

    stopped = max(stopped else span.until, span.until)
  }

  parts.push(copy sessions[first..])
  parts
}

// A timer may be stopped, or last be logged, this many minutes before the power is noted as out.
const cut_lead = 5

// Returns the power cut that a timer ended in, from its first moment to its last, or just before.
// If there are several, it's the last.
pub fn Book.cut_that_ended(self, timer: Span) -> Span? {
  claim if result is some(cut) {
    @outages.has(cut) and cut.from - 5 <= timer.until <= cut.until
  }

  claim every other in @outages {
    if other.from - 5 <= timer.until <= other.until {
      result is some(cut) and cut.until >= other.until
    }
  }

  @outages_during(timer.until, timer.until + cut_lead).last()
}

// Whether the power was out when one session ended, when the next began, or in between.
pub fn Book.has_outage_between(self, earlier: Session, later: Session) -> Bool {
  @outages.any(outage => outage.until >= earlier.span.until and outage.from <= later.span.from)
}

// Timers are started and stopped by hand, so this many minutes either way counts as a match.
pub const close_enough = 5

// Keeps track of the nights that a visit already has packages for, so that it isn't sold the same
// hours twice. A night is known by the time that it closes.
import ./clock { Hours, Minute, Span, minutes_per_day }
import ./computers { side_by_side }
import ./prices { Computers, Offer, Reading, Terms }

// `covered` has an entry for each computer whose package lasts until a night closes.
pub type Nights { covered: List<(Hours, Int)> }

pub fn Nights.new() -> Nights { Nights { covered: [] } }

// A package doesn't expire, so one that's bought ahead is for the next night that a timer runs in.
fn night_after(timers: [Span], hours: Hours, night: Int) -> Int {
  later = timers.filter_map(timer => {
    if timer.until <= night { return none }
    from = max(timer.from, night)
    if from + hours.opens_in(from) < timer.until { from + hours.closes_in(from) } else { none }
  })

  later.min() else night + minutes_per_day
}

fn night_of(timers: [Span], hours: Hours, start: Minute) -> Int {
  closes = start + hours.closes_in(start)
  if hours.has(start) { closes } else { night_after(timers, hours, closes - minutes_per_day) }
}

// Returns the later night that a package is for, if every computer already has the one at `start`.
fn Nights.next_night(self, timers: [Span], hours: Hours, start: Minute) -> Int? {
  if @covered.is_empty() { return none }
  tonight = night_of(timers, hours, start)
  var night = tonight
  while @covered.count(each => each == (hours, night)) >= computers.on_night(timers, hours, night) {
    night = night_after(timers, hours, night)
  }

  if night == tonight { none } else { night }
}

// Returns the terms of each offer, for time that begins at `start`.
pub fn Nights.terms(self, offers: [Offer], timers: [Span], start: Minute) -> List<Terms> {
  claim result.size == offers.size

  offers.map(offer => {
    hours = offer.hours else return Terms {}
    tonight = side_by_side(timers, hours, start)
    if offer.kind is :package(_) and @next_night(timers, hours, start) is some(night) {
      // Tonight's friends can pay ahead together, whether or not they come back.
      most: Computers = max(tonight, computers.on_night(timers, hours, night))
      return Terms { computers: most, is_next_night: true }
    }

    Terms { computers: tonight }
  })
}

// Notes a reading that was sold from `start`, on these terms.
pub fn Nights.add(
  edit self,
  offers: [Offer],
  timers: [Span],
  start: Minute,
  terms: [Terms],
  reading: Reading,
) {
  for part in reading.parts {
    hours = part.credit.hours else continue
    lasting = offers[part.offer].computers_until_close(part.cost, start, terms[part.offer])
    if lasting == 0 { continue }
    next = if terms[part.offer].is_next_night { @next_night(timers, hours, start) } else { none }
    @covered.grow_by(lasting, (hours, next else night_of(timers, hours, start)))
  }
}

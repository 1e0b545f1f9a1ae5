// Lays out a visit as it would have gone had the power stayed on, to find when the time that each
// payment bought begins. That decides how much of the night a package gives, so it mustn't be
// pushed back by a power cut.
import ./book { Book }
import ./clock { Minute, Span }
import ./placing { Placing }

// The minutes that the payments so far have bought. `skipped` counts the minutes of earlier stays'
// power cuts for which there was no credit, and which so wouldn't have used any.
pub data Tally { bought: Int = 0, skipped: Int = 0 }

// A stay lasts until the customer is away for longer than the slack. This has the minutes that the
// timeline has before it, and how many of those were lost to power cuts.
type Stay { minutes_before: Int, lost_before: Int }

// When one timer would have started, and when the run that it's part of would have.
type Timer { start: Minute, run_start: Minute, stay: Stay }

// A run is a timer, or several that only power cuts came between, with the cuts' minutes included.
// `timers` lines up with the visit's sessions.
pub type Timeline { slack: Int, runs: List<Span> = [], timers: List<Timer> = [] }

// Returns how long the power was on from one time to another, or 0 if that isn't later.
fn powered_wait(book: Book, from: Minute, until: Minute) -> Int {
  if from < until { book.powered_minutes(Span { from, until }) } else { 0 }
}

// A customer who had paid, and was waiting for the power, would have started that much sooner.
fn start_without_cuts(book: Book, placing: Placing, session: Size) -> Minute {
  started = book.sessions[session].span.from
  first = placing.sessions[session].payments.first() else return started
  paid = book.payments[first].at
  min(paid + powered_wait(book, paid, started), started)
}

// Whether a timer that stopped and was restarted would have run on.
fn is_break_for_cut(book: Book, stopped: Minute, restarted: Minute, slack: Int) -> Bool {
  waited = powered_wait(book, stopped, restarted)
  waited < restarted - stopped and waited <= slack
}

// Adds the sessions of one stay, which comes after `used` minutes with the power on.
fn Timeline.add_stay(edit self, book: Book, placing: Placing, sessions: [Size], used: Int) {
  minutes_before = @runs.sum(run => run.size())
  stay = Stay { minutes_before, lost_before: minutes_before - used }
  var runs = List<Span>()
  for session in sessions {
    span = book.sessions[session].span
    start = start_without_cuts(book, placing, session)
    var run_start = start
    if edit runs.last_where(run => is_break_for_cut(book, run.until, span.from, @slack))
        is some(run) {
      run.until = span.until
      run_start = run.from
    } else {
      runs.push(Span { from: start, until: span.until })
    }

    @timers.push(Timer { start, run_start, stay })
  }

  // A customer who was cut off, and didn't come back, would have stayed on.
  if edit runs.last() is some(last) and book.cut_that_ended(last) is some(cut) {
    last.until = cut.until
  }

  @runs.append(runs)
}

pub fn Timeline.new(book: Book, placing: Placing, sessions: [Size], slack: Int) -> Timeline {
  var timeline = Timeline { slack }
  var first = 0, used = 0, used_before = 0, stopped: Minute? = none
  for i, session in sessions {
    span = book.sessions[session].span
    if stopped is some(at) and powered_wait(book, at, span.from) > slack {
      timeline.add_stay(book, placing, sessions[first..i], used_before)
      first = i
      used_before = used
    }

    used += book.powered_minutes(span)
    stopped = max(stopped else span.until, span.until)
  }

  timeline.add_stay(book, placing, sessions[first..], used_before)
  timeline
}

// Returns the minute that follows the first `count` of the timeline, or none if it ends first.
fn Timeline.minute_after(self, count: Int) -> Minute? {
  var left = count
  for run in @runs {
    if left < run.size() { return run.from + left }
    left -= run.size()
  }

  none
}

// Carries a tally on to one of the timers. A power cut in an earlier stay would have used up the
// credit that was left, but no more.
pub fn Timeline.carried_to(self, timer: Size, tally: Tally) -> Tally {
  stay = @timers[timer].stay
  skipped = min(stay.minutes_before - tally.bought, stay.lost_before)
  Tally { ..tally, skipped: max(tally.skipped, skipped) }
}

// The time that a payment buys starts when the earlier payments' would have run out. That's more
// exact than the notebook. A late payment goes back no further than the timer that it was made at.
pub fn Timeline.start_of(self, timer: Size, noted: Minute, tally: Tally) -> Minute {
  runs_out = @minute_after(tally.bought + @carried_to(timer, tally).skipped) else return noted
  if runs_out > noted + @slack { return noted }
  is_late = runs_out < noted - @slack
  max(runs_out, if is_late { @timers[timer].start } else { @timers[timer].run_start })
}

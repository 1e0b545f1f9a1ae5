// Lays out a visit as it would have gone had the power stayed on, to find when the time that each
// payment bought begins. That decides how much of the night a package gives, so it mustn't be
// pushed back by a power cut.
import ./book { Book, close_enough }
import ./clock { Minute, Span, minutes_outside }
import ./placing { Placing }

// The minutes that the payments so far have bought. `skipped` counts the minutes of earlier stays'
// power cuts for which there was no credit, and which so wouldn't have used any.
pub data Tally { bought: Int = 0, skipped: Int = 0 }

// A stay lasts until the customer is away for longer than the slack. This has the minutes that the
// timeline has before it, and how many of those were lost to power cuts.
type Stay { minutes_before: Int, lost_before: Int }

// When one timer ran, when it would have started, and when the stint that it's part of would have.
// `lost` is the minutes that power cuts took from it, and from the wait for it.
type Timer { span: Span, start: Minute, stint_start: Minute, lost: Size, stay: Stay }

// A stint is a timer, or several that only power cuts came between, with the cuts' minutes
// included. `timers` lines up with the visit's sessions.
pub type Timeline { slack: Int, stints: List<Span> = [], timers: List<Timer> = [] }

// The minutes from one time to another that the power was out for, or 0 if that isn't later.
spec fn minutes_cut(book: Book, from: Int, until: Int) -> Int {
  max(until - from, 0) - minutes_outside(book.outages, from, until)
}

// When a timer would have started, but for the power cuts since its first payment.
pub spec fn would_start(book: Book, placing: Placing, session: Size) -> Int {
  started = book.sessions.get(session)?.span.from else return 0
  first = placing.sessions.get(session)?.payments.first() else return started
  paid = book.payments.get(first) else return started
  started - minutes_cut(book, paid.at, started)
}

// How long a customer would have stayed at least, but for a power cut that ended their timer.
pub spec fn would_end(book: Book, timer: Span) -> Int {
  if book.cut_that_ended(timer) is some(cut) { cut.until } else { timer.until }
}

// The pause between two timers has a power cut in it, and at most the slack besides.
spec fn is_pause_for_cut(book: Book, stopped: Int, restarted: Int, slack: Int) -> Bool {
  minutes_cut(book, stopped, restarted) > 0
    and minutes_outside(book.outages, stopped, restarted) <= slack
}

// There's one timer, or several that only power cuts came between.
pub spec fn is_unbroken(book: Book, sessions: [Size], slack: Int) -> Bool {
  sessions.size > 0
    and every session in sessions { session < book.sessions.size }
    and every i in 1..sessions.size {
      stopped = book.sessions[sessions[i - 1]].span.until
      is_pause_for_cut(book, stopped, book.sessions[sessions[i]].span.from, slack)
    }
}

// The timeline is that of one timer that ran between these times, with no power cut.
pub spec fn Timeline.is_one_stint(self, from: Int, until: Int) -> Bool {
  @stints.size == 1
    and @stints[0].from == from
    and @stints[0].until == until
    and every timer in @timers {
      timer.stint_start == from and timer.stay.minutes_before == 0 and timer.stay.lost_before == 0
    }
}

// A customer who had paid, and was waiting for the power, would have started that much sooner.
fn start_without_cuts(book: Book, placing: Placing, session: Size) -> Minute {
  claim result == would_start(book, placing, session)

  started = book.sessions[session].span.from
  first = placing.sessions[session].payments.first() else return started
  paid = book.payments[first].at
  min(paid + book.powered_wait(paid, started), started)
}

// Returns the position of the last stint that would have gone on, had a power cut not stopped it.
fn resumed_stint(book: Book, stints: [Span], restarted: Minute, slack: Int) -> Size? {
  claim if result is some(at) {
    at < stints.size and is_pause_for_cut(book, stints[at].until, restarted, slack)
  }

  claim if result is none {
    every stint in stints { not is_pause_for_cut(book, stint.until, restarted, slack) }
  }

  for at, stint in reverse stints {
    waited = book.powered_wait(stint.until, restarted)
    if waited < restarted - stint.until and waited <= slack { return at }
  }

  none
}

// Adds the sessions of one stay, which comes after `used` minutes with the power on.
fn Timeline.add_stay(edit self, book: Book, placing: Placing, sessions: [Size], used: Int) {
  claim @slack == old @slack and @timers.size == (old @timers).size + sessions.size
  claim if (old @stints).is_empty()
      and (old @timers).is_empty()
      and used == 0
      and is_unbroken(book, sessions, @slack) {
    @is_one_stint(
      would_start(book, placing, sessions[0]),
      would_end(book, book.sessions[sessions[sessions.size - 1]].span),
    )
  }

  minutes_before = @stints.sum(stint => stint.size())
  stay = Stay { minutes_before, lost_before: minutes_before - used }
  var stints = List<Span>()
  for i, session in sessions {
    invariant if i > 0 and (old @timers).is_empty() and is_unbroken(book, sessions, @slack) {
      stints.size == 1
        and stints[0].from == would_start(book, placing, sessions[0])
        and stints[0].until == book.sessions[sessions[i - 1]].span.until
        and every timer in @timers { timer.stint_start == stints[0].from and timer.stay == stay }
    }

    span = book.sessions[session].span
    start = start_without_cuts(book, placing, session)
    var stint_start = start, waited_from = start
    if resumed_stint(book, stints, span.from, @slack) is some(resumed) {
      edit stint = stints[resumed]
      waited_from = stint.until
      stint.until = span.until
      stint_start = stint.from
    } else {
      stints.push(Span { from: start, until: span.until })
    }

    lost = span.until - waited_from - book.powered_minutes(span)
    @timers.push(Timer { span, start, stint_start, lost, stay })
  }

  // A customer who was cut off, and didn't come back, would have stayed on.
  if edit stints.last() is some(last) and book.cut_that_ended(last) is some(cut) {
    last.until = cut.until
  }

  @stints.append(stints)
}

pub fn Timeline.new(book: Book, placing: Placing, sessions: [Size], slack: Int) -> Timeline {
  claim result.slack == slack and result.timers.size == sessions.size

  // However many power cuts there were, they leave no trace.
  claim if is_unbroken(book, sessions, slack) {
    result.is_one_stint(
      would_start(book, placing, sessions[0]),
      would_end(book, book.sessions[sessions[sessions.size - 1]].span),
    )
  }

  // Timers that only power cuts came between are one stay.
  prove if is_unbroken(book, sessions, slack) { book.has_no_absence(sessions, slack) }

  stays = book.split_at_absences(sessions, slack)
  var timeline = Timeline { slack }, used = 0
  for i, stay in stays {
    invariant timeline.slack == slack
      and timeline.timers.size == stays[..i].flat_map(done => done).size

    timeline.add_stay(book, placing, stay, used)
    used += stay.sum(session => book.powered_minutes(book.sessions[session].span))
  }

  timeline
}

// Returns the minute that follows the first `count` of the timeline, or none if it ends first.
fn Timeline.minute_after(self, count: Int) -> Minute? {
  claim if @stints.size == 1 and count >= 0 {
    if @stints[0].from + count < @stints[0].until {
      result == @stints[0].from + count
    } else {
      result is none
    }
  }

  var left = count
  for stint in @stints {
    if left < stint.size() { return stint.from + left }
    left -= stint.size()
  }

  none
}

// Carries a tally on to one of the timers. A power cut in an earlier stay would have used up the
// credit that was left, but no more.
pub fn Timeline.carried_to(self, timer: Size, tally: Tally) -> Tally {
  claim result.bought == tally.bought

  stay = @timers[timer].stay
  skipped = min(stay.minutes_before - tally.bought, stay.lost_before)
  Tally { ..tally, skipped: max(tally.skipped, skipped) }
}

// When the time that's been bought would have run out, or none if it outlasts the timeline.
fn Timeline.runs_out(self, timer: Size, tally: Tally) -> Minute? {
  @minute_after(tally.bought + @carried_to(timer, tally).skipped)
}

// Whether the customer would have been there for some of the time from `opens` to `closes`, having
// bought enough to last until about then.
pub fn Timeline.lasts_into(self, timer: Size, tally: Tally, opens: Int, closes: Int) -> Bool {
  if @runs_out(timer, tally) is some(at) and at < opens - @slack { return false }
  @stints.any(stint => stint.until > opens and stint.from < closes)
}

// Returns how much sooner a timer's stint would have started, had the customer not first made up
// for the power cuts in their stay. Timers that ran side by side count once.
fn Timeline.delay_of(self, timer: Size) -> Int {
  claim result >= 0

  own = @timers[timer]
  var delay = 0, from = own.stint_start
  for earlier in reverse @timers[..timer] {
    if earlier.stay != own.stay { break }
    if earlier.stint_start < own.stint_start and earlier.span.until <= from + close_enough {
      delay += earlier.lost
      from = earlier.span.from
    }
  }

  delay
}

// Returns when a timer would have started, if it's an extra computer: one that runs beside another
// from about its start, and doesn't take over from one that has just stopped.
pub fn Timeline.start_if_extra(self, timer: Size) -> Minute? {
  claim if @stints.size == 1 { result is none }

  own = @timers[timer]
  if @stints.size == 1 or own.start != own.stint_start { return none }
  var is_beside_another = false
  for at, other in @timers {
    if other.span.from > own.span.from + @slack { break }
    if at == timer or other.span.until < own.span.from - @slack { continue }
    if other.span.until <= own.span.from + close_enough { return none }
    if other.span.from < own.span.until - close_enough { is_beside_another = true }
  }

  if is_beside_another { own.start } else { none }
}

// Whether a late payment was made on coming back from a power cut, for time that no earlier timer
// had begun to use.
fn Timeline.is_paid_on_return(self, timer: Size, noted: Minute, runs_out: Minute) -> Bool {
  runs_out < noted - @slack
    and @timers[timer].stint_start < @timers[timer].start
    and noted <= @timers[timer].span.from + @slack
    and @timers[..timer].all(earlier => earlier.span.until <= runs_out + close_enough)
}

// Returns when a payment's time begins, if the earlier time `runs_out` then, or none if that's well
// after it was noted. A late payment goes back across power cuts, unless it's made on return.
// That's judged by `first`, which is the payment's own timer or the first of those that run beside
// it.
fn Timeline.start_after(
  self,
  runs_out: Minute,
  noted: Minute,
  timer: Size,
  first: Size,
) -> Minute? {
  if runs_out > noted + @slack { return none }
  if @is_paid_on_return(first, noted, runs_out) { return max(runs_out, @timers[timer].start) }
  max(runs_out, @timers[timer].stint_start - @delay_of(timer))
}

// The time that a payment buys starts when the earlier payments' would have run out. That's more
// exact than the notebook.
pub fn Timeline.start_of(self, timer: Size, noted: Minute, tally: Tally) -> Minute {
  // On one stint, it's the stint's start plus what was bought, unless the notebook is too far from
  // that.
  claim if @stints.size == 1
      and @is_one_stint(@stints[0].from, @stints[0].until)
      and tally.skipped == 0
      and tally.bought >= 0 {
    due = @stints[0].from + tally.bought
    if due >= @stints[0].until or due > noted + @slack {
      result == noted
    } else if due >= noted - @slack
        or noted > @timers[timer].span.from + @slack
        or any earlier in @timers[..timer] { earlier.span.until > due + 5 } {
      result == due
    } else {
      result == max(due, @timers[timer].start)
    }
  }

  // On any timeline, it begins by the slack after it was noted, or by the start of its timer or
  // stint.
  claim result <= max(noted + max(@slack, 0), max(@timers[timer].start, @timers[timer].stint_start))

  runs_out = @runs_out(timer, tally) else return noted
  @start_after(runs_out, noted, timer, first: timer) else noted
}

// As `runs_out`, but the computers spend the time side by side, and not one after another.
fn Timeline.runs_out_together(self, book: Book, timer: Size, tally: Tally) -> Minute? {
  last = try @stints.last()

  // Friends who were cut off beside the last stint would have stayed on too.
  stints = @stints.map(stint => {
    if stint.until > last.from and book.cut_that_ended(stint) is some(cut) {
      Span { ..stint, until: cut.until }
    } else {
      stint
    }
  })

  bought = tally.bought + @carried_to(timer, tally).skipped
  from = try stints.map(stint => stint.from).min()
  length = (try stints.map(stint => stint.until).max()) - from
  lasts = length.partition_point(minutes => {
    stints.sum(stint => (from + minutes + 1 - stint.from).clamp(0, stint.size())) <= bought
  })

  if lasts < length { from + lasts } else { none }
}

// As `start_of`, for a payment that's for several computers. It's none if the time that they had
// bought would have lasted until well after it was noted.
pub fn Timeline.start_together(
  self,
  book: Book,
  timer: Size,
  noted: Minute,
  tally: Tally,
) -> Minute? {
  claim if @stints.size == 1 { result is none }

  if @stints.size == 1 { return none }
  runs_out = try @runs_out_together(book, timer, tally)

  // A friend's timer that's running beside this one isn't an earlier one.
  own = @timers[timer]
  first = @timers[..timer].find_where(other => other.span.until > own.span.from + close_enough)
  @start_after(runs_out, noted, timer, first else timer)
}

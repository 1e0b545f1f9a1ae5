// Times on the cafe's wall clock, to the minute.
import time

pub const minutes_per_day = 1440

// Minutes since the start of 1970. The range covers the years 0 to 9999.
pub type Minute = Int where -719_528 * minutes_per_day <= it <= 2_932_897 * minutes_per_day

// Minutes since midnight.
pub type TimeOfDay = Int where 0 <= it < minutes_per_day

// A stretch of time, which includes `from` and stops just before `until`.
pub data Span { from: Minute, until: Minute } where from < until

pub fn Span.size(self) -> Int {
  claim result == range_list(@from, @until).size

  @until - @from
}

pub fn Span.has(self, at: Int) -> Bool { @from <= at < @until }

pub fn Span.overlaps(self, other: Span) -> Bool { @from < other.until and other.from < @until }

// Returns how many minutes `at` is before the start or after the end.
pub fn Span.distance_to(self, at: Minute) -> Int { max(max(@from - at, at - @until), 0) }

// The spans are in order of time, and no two overlap.
pub spec fn are_apart(spans: [Span]) -> Bool {
  every j in 0..spans.size {
    every i in 0..j { spans[i].until <= spans[j].from }
  }
}

pub proof fn neighbors_suffice(spans: [Span]) {
  require every i in 1..spans.size { spans[i - 1].until <= spans[i].from }
  claim are_apart(spans)

  if spans.size > 1 { neighbors_suffice(spans[..spans.size - 1]) }
}

pub spec fn is_outside(spans: [Span], at: Int) -> Bool {
  every span in spans { at < span.from or at >= span.until }
}

// Counts the minutes from `from` to `until` that are in none of the spans, one by one.
pub spec fn minutes_outside(spans: [Span], from: Int, until: Int) -> Int {
  range_list(from, until).count(at => is_outside(spans, at))
}

pub spec fn shared_minutes(span: Span, from: Int, until: Int) -> Int {
  max(min(span.until, until) - max(span.from, from), 0)
}

// Taking away each span's share comes to the same as counting.
pub proof fn outside_is_the_rest(spans: [Span], from: Int, until: Int) {
  require are_apart(spans), from <= until
  decreases until - from
  claim minutes_outside(spans, from, until)
    == until - from - spans.sum(span => shared_minutes(span, from, until))

  if from < until {
    last = until - 1
    outside_is_the_rest(spans, from, last)
    if spans.find_where(span => span.from <= last < span.until) is some(at) {
      sum_differs_at(
        spans,
        at,
        span => shared_minutes(span, from, until),
        span => shared_minutes(span, from, last),
      )
    }
  }
}

// The same hours on every day. They run past midnight if they close earlier than they open.
pub data Hours { opens: TimeOfDay, closes: TimeOfDay } where opens != closes

pub fn Hours.size(self) -> Int {
  claim result
    == if @opens < @closes { @closes - @opens } else { minutes_per_day - @opens + @closes }

  (@closes - @opens).floor_mod(minutes_per_day)
}

// It's less time since they last opened than they stay open for.
pub spec fn Hours.is_open(self, at: Int) -> Bool {
  (at - @opens).floor_mod(minutes_per_day) < @size()
}

pub fn Hours.has(self, at: Minute) -> Bool {
  claim result == @is_open(at)

  now = at.floor_mod(minutes_per_day)
  if @opens < @closes { @opens <= now < @closes } else { now >= @opens or now < @closes }
}

// Returns the minutes from `at` until the hours next close, which is never 0.
pub fn Hours.closes_in(self, at: Minute) -> Int {
  (@closes - at - 1).floor_mod(minutes_per_day) + 1
}

// Returns the minutes from `at` until the hours open, or 0 if they're open.
pub fn Hours.opens_in(self, at: Minute) -> Int { max(@closes_in(at) - @size(), 0) }

pub fn on_date(date: time.Date, minutes: Int) -> Minute {
  date.day_number() * minutes_per_day + minutes
}

// Returns the date, as days since the start of 1970.
pub fn day_of(at: Minute) -> Int { at.floor_div(minutes_per_day) }

// As in "09:05".
pub fn time_text(at: Int) -> Text {
  now = at.floor_mod(minutes_per_day)
  "{(now / 60).zero_pad(2)}:{(now % 60).zero_pad(2)}"
}

// As in "2027-01-08 09:05".
pub fn date_time_text(at: Minute) -> Text {
  "{time.Date.from_day_number(day_of(at))} {time_text(at)}"
}

// As in "45m", "2h" or "2h05m".
pub fn length_text(minutes: Int) -> Text {
  if minutes < 60 { return "{minutes}m" }
  if minutes % 60 == 0 { "{minutes / 60}h" } else { "{minutes / 60}h{(minutes % 60).zero_pad(2)}m" }
}

Span is Shown {
  fn text(self) -> Text { "{date_time_text(@from)}-{time_text(@until)}" }
}

Hours is Shown {
  fn text(self) -> Text { "{time_text(@opens)}-{time_text(@closes)}" }
}

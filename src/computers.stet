// Counts the computers that one payment can buy a package with hours for.
import ./book { close_enough }
import ./clock { Hours, Minute, Span }
import ./prices { Computers }

// Counts the timers that run from `at` for more than five minutes.
spec fn running_from(timers: [Span], at: Int) -> Int {
  timers.count(timer => timer.from <= at and timer.until - at > 5)
}

// No more than `count` timers run together from when this one starts, or from when the night does.
spec fn is_enough_at(count: Int, timer: Span, timers: [Span], opens: Int, closes: Int) -> Bool {
  at = max(timer.from, opens)
  min(timer.until, closes) - at <= 5 or running_from(timers, at) <= count
}

// The number that are running only goes up when one starts.
proof fn starts_suffice(count: Int, timers: [Span], opens: Int, closes: Int, at: Int) {
  require count >= 0, opens <= at < closes - 5
  require every timer in timers { is_enough_at(count, timer, timers, opens, closes) }
  decreases at - opens
  claim running_from(timers, at) <= count

  if at > opens and not timers.any(timer => timer.from == at and timer.until - at > 5) {
    starts_suffice(count, timers, opens, closes, at - 1)
  }
}

// Returns the most timers that run side by side for more than five minutes between these times, and
// at least one.
fn most_between(timers: [Span], opens: Int, closes: Int) -> Computers {
  claim every at in opens..closes - 5 { running_from(timers, at) <= result } by {
    starts_suffice(result, timers, opens, closes, at)
  }

  claim result == 1 or any at in opens..closes - 5 { running_from(timers, at) == result }

  var most = 1
  spec var busiest = opens
  for i, timer in timers {
    // Only the starts are tried, which `starts_suffice` shows is enough.
    invariant every done in timers[..i] { is_enough_at(most, done, timers, opens, closes) }
    invariant most == 1 or (opens <= busiest < closes - 5 and running_from(timers, busiest) == most)

    at = max(timer.from, opens)
    if min(timer.until, closes) - at <= close_enough { continue }
    running = timers.count(other => other.from <= at and other.until - at > close_enough)
    if running > most {
      most = running
      spec busiest = at
    }
  }

  most
}

pub fn on_night(timers: [Span], hours: Hours, closes: Int) -> Computers {
  most_between(timers, closes - hours.size(), closes)
}

// Counts them on the night that's open at `start`, or else on the next.
pub fn side_by_side(timers: [Span], hours: Hours, start: Minute) -> Computers {
  on_night(timers, hours, start + hours.closes_in(start))
}

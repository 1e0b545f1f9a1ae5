// Finds where a customer was cut off, and then stayed away for longer than the gap.
import ./book { Book }
import ./clock { Span, minutes_outside }

// Of the timers before timer i, the one that ends last was cut off, and the power was then on for
// longer than the gap.
spec fn follows_break(book: Book, timers: [Span], i: Int, gap: Int) -> Bool {
  0 <= i < timers.size and any last in timers[..i] {
    timers[..i].all(timer => timer.until <= last.until)
      and book.outages.any(cut => cut.from - 5 <= last.until <= cut.until)
      and minutes_outside(book.outages, last.until, timers[i].from) > gap
  }
}

// Returns the sides of the breaks, in order. With no break, there's one.
pub fn split_at_breaks(book: Book, sessions: [Size], gap: Int) -> List<List<Size>> {
  claim result.flat_map(side => side) == sessions

  // A side begins after each break, and nowhere else.
  claim every i in 1..sessions.size {
    follows_break(book, sessions.map(session => book.sessions[session].span), i, gap)
      == any count in 1..result.size { result[..count].sum(side => side.size) == i }
  }

  timers = sessions.map(session => book.sessions[session].span)
  var sides = List<List<Size>>(), first = 0, last: Span? = none
  for i, timer in timers {
    invariant first <= i and sides.flat_map(side => side) == sessions[..first]
    invariant sides.sum(side => side.size) == first
    invariant if last is some(stopped) {
      timers[..i].has(stopped) and timers[..i].all(done => done.until <= stopped.until)
    } else {
      i == 0
    }

    invariant every at: Int {
      (at < i and follows_break(book, timers, at, gap))
        == any count in 1..=sides.size { sides[..count].sum(side => side.size) == at }
    }

    if last is some(stopped)
        and book.cut_that_ended(stopped) is not none
        and book.powered_wait(stopped.until, timer.from) > gap {
      sides.push(copy sessions[first..i])
      first = i
    }

    if timer.until > (last?.until else timer.from) { last = timer }
  }

  sides.push(copy sessions[first..])
  sides
}

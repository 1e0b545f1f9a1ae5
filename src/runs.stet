// Finds the runs. A series is all the unnamed timers that follow each other on one seat through
// power cuts. A run is several of them whose time adds up together, but not in smaller groups.
import ./book { Book, close_enough }
import ./lineup { Lineup }
import ./visit { Purchase, Visit }

// The least and the most by which the time bought can exceed the time used, however it's read.
type Surplus { least: Int = 0, most: Int = 0 }

fn Surplus.plus(self, other: Surplus) -> Surplus {
  Surplus { least: @least + other.least, most: @most + other.most }
}

// Read with other timers, a package with hours may be cut short, or not be on sale at all.
fn surplus_of_purchase(book: Book, purchase: Purchase) -> Surplus {
  amount = book.payments[purchase.payment].amount
  offers = book.offers.filter(offer => offer.kind is :hourly or offer.price <= amount)
  lengths = offers.map(offer => offer.minutes_at_its_rate(amount))
  may_fall_short = offers.any(offer => offer.kind is :package(_) and offer.hours is not none)
    or (purchase.others + [purchase.reading]).all(each => each.minutes() == 0 or each.has_hours())
  Surplus {
    least: if may_fall_short { 0 } else { lengths.min() else 0 },
    most: lengths.max() else 0,
  }
}

fn surplus_of(book: Book, found: Visit) -> Surplus {
  used = found.sessions.sum(session => book.powered_minutes(book.sessions[session].span))
  var surplus = Surplus { least: -used, most: -used }
  for purchase in found.purchases { surplus = surplus.plus(surplus_of_purchase(book, purchase)) }
  surplus
}

// A run, or one timer that adds up. It's the timers from some position to just before `until`.
type Piece { until: Size, mismatch: Int }

// Returns the mismatch that would make some timers a run, if there's one. `apart` is theirs in
// pieces. Those that end the series may be one customer's who wasn't cut off, and who has to come
// out square even if each piece is close.
fn allowed_mismatch(apart: Int?, ends_series: Bool) -> Int? {
  if apart is none { close_enough } else if ends_series and apart != 0 { 0 } else { none }
}

// Splits the timers into runs and single timers, taking the earliest run and then the longest.
fn split_into_runs(lineup: Lineup, timers: [Size]) -> List<List<Size>> {
  count = timers.size
  surpluses = timers.map(timer => surplus_of(lineup.evidence.book, lineup.alone[timer]))

  // For the timers between two positions that can be split into pieces, this has the mismatch of
  // the worst piece, in the best split.
  var in_pieces = Map<(Size, Size), Int>(), ends = List.filled(count, Size(0))
  for from in reverse 0..count {
    var pieces = List<Piece>(), surplus = Surplus {}
    for until in from + 1..=count {
      surplus = surplus.plus(surpluses[until - 1])
      apart = pieces
        .filter_map(piece => max(piece.mismatch, try in_pieces.get((piece.until, until))))
        .min()
      if apart is some(worst) { in_pieces[(from, until)] = worst }
      allowed = allowed_mismatch(apart, until == count) else continue

      // Settling is slow, so it's left out where the time can't add up.
      if surplus.least > allowed or surplus.most < -allowed { continue }
      mismatch = if until == from + 1 {
        lineup.alone[timers[from]].mismatch()
      } else {
        lineup.evidence.settle(timers[from..until]).mismatch()
      }

      if mismatch <= allowed {
        pieces.push(Piece { until, mismatch })
        in_pieces[(from, until)] = mismatch
      }
    }

    // A customer who can be square isn't given a longer run that's only close.
    if in_pieces.get((from, count)) == 0 {
      pieces.retain(
        piece => piece.mismatch == 0
          and (piece.until == count or in_pieces.get((piece.until, count)) == 0)
      )
    }

    ends[from] = pieces.last()?.until else from + 1
  }

  var runs = List<List<Size>>(), from = 0
  while from < count {
    runs.push(copy timers[from..ends[from]])
    from = ends[from]
  }

  runs
}

// Which sessions are in a run with which.
pub type Runs {
  earlier: Map<Size, Size> = Map(),  // the session before each in its run
  continued: Set<Size> = Set(),      // the sessions that have one after them
}

// Returns the session before this one in its run, if there's one.
pub fn Runs.previous(self, session: Size) -> Size? { @earlier.get(session) }

// Whether a session is in a run, and isn't its last.
pub fn Runs.goes_on_after(self, session: Size) -> Bool { @continued.has(session) }

fn Runs.add(edit self, run: [Size]) {
  for i in 1..run.size {
    @earlier[run[i]] = run[i - 1]
    @continued.add(run[i - 1])
  }
}

pub fn find_runs(lineup: Lineup) -> Runs {
  var runs = Runs {}, restarts = Set<Size>()
  for first, session in lineup.evidence.book.sessions {
    if session.customer is not none or restarts.has(first) { continue }
    var series: List<Size> = [first]
    while lineup.restart_of(series[series.size - 1]) is some(next) { series.push(next) }
    if series.size == 1 { continue }
    restarts.extend(series[1..])
    for run in split_into_runs(lineup, series) { runs.add(run) }
  }

  runs
}

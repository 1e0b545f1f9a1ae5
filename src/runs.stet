// Finds the runs. A series is all the unnamed timers that follow each other on one seat through
// power cuts. A run is several of them whose time adds up together, but not in smaller groups.
import ./book { Book, close_enough }
import ./lineup { Lineup }
import ./visit { Purchase, Visit }

// The least and the most by which the time bought can exceed the time used, however it's read.
type Surplus { least: Int = 0, most: Int = 0 }

fn Surplus.plus(self, other: Surplus) -> Surplus {
  Surplus { least: @least + other.least, most: @most + other.most }
}

// Read with other timers, a package with hours may be cut short, or not be on sale at all.
fn surplus_of_purchase(book: Book, purchase: Purchase) -> Surplus {
  amount = book.payments[purchase.payment].amount
  offers = book.offers.filter(offer => offer.kind is :hourly or offer.price <= amount)
  lengths = offers.map(offer => offer.minutes_at_its_rate(amount))
  may_fall_short = offers.any(offer => offer.kind is :package(_) and offer.hours is not none)
    or (purchase.others + [purchase.reading]).all(each => each.minutes() == 0 or each.has_hours())
  Surplus {
    least: if may_fall_short { 0 } else { lengths.min() else 0 },
    most: lengths.max() else 0,
  }
}

fn surplus_of(book: Book, found: Visit) -> Surplus {
  used = found.sessions.sum(session => book.powered_minutes(book.sessions[session].span))
  var surplus = Surplus { least: -used, most: -used }
  for purchase in found.purchases { surplus = surplus.plus(surplus_of_purchase(book, purchase)) }
  surplus
}

// `totals[i]` is the surplus of the first i timers.
type Series { lineup: read Lineup, timers: [Size], totals: List<Surplus> }

fn Series.new(lineup: Lineup, timers: [Size]) -> Series {
  var totals: List<Surplus> = [Surplus {}]
  for i, timer in timers {
    totals.push(totals[i].plus(surplus_of(lineup.evidence.book, lineup.alone[timer])))
  }

  Series { lineup, timers, totals }
}

// Settling is slow, so this rules out the timers whose time can't add up, however it's read.
fn Series.may_add_up(self, from: Size, until: Size, allowed: Int) -> Bool {
  @totals[until].least - @totals[from].least <= allowed
    and @totals[until].most - @totals[from].most >= -allowed
}

// Returns the mismatch of the timers from one position to just before another, if it's allowed.
fn Series.mismatch_within(self, from: Size, until: Size, allowed: Int) -> Int? {
  if not @may_add_up(from, until, allowed) { return none }
  mismatch = if until == from + 1 {
    @lineup.alone[@timers[from]].mismatch()
  } else {
    @lineup.evidence.settle(@timers[from..until]).mismatch()
  }

  if mismatch <= allowed { mismatch } else { none }
}

// A run, or one timer that adds up. It's the timers from some position to just before `until`.
type Piece { until: Size, mismatch: Int }

// All of a series's pieces, which may overlap.
type Pieces {
  starting_at: List<List<Piece>>,  // by position, with the shortest first
  // For the timers between two positions that can be split into pieces, this has the mismatch of
  // the worst piece, in the best split.
  best_split: Map<(Size, Size), Int> = Map(),
}

// Returns the mismatch of the best split into two or more pieces, if there's one.
fn Pieces.mismatch_apart(self, from: Size, until: Size) -> Int? {
  @starting_at[from]
    .filter_map(first => max(first.mismatch, try @best_split.get((first.until, until))))
    .min()
}

// Returns the mismatch that would make some timers a run, if there's one. `apart` is theirs in
// pieces. Those that end the series may be one customer's who wasn't cut off, and who has to come
// out square even if each piece is close.
fn allowed_mismatch(apart: Int?, ends_series: Bool) -> Int? {
  if apart is none { close_enough } else if ends_series and apart != 0 { 0 } else { none }
}

// Whether some timers are a piece depends on the smaller groups among them, so those are done
// first.
fn find_pieces(series: Series) -> Pieces {
  count = series.timers.size
  var pieces = Pieces { starting_at: List.filled(count, List<Piece>()) }
  for from in reverse 0..count {
    for until in from + 1..=count {
      apart = pieces.mismatch_apart(from, until)
      if allowed_mismatch(apart, until == count) is some(allowed)
          and series.mismatch_within(from, until, allowed) is some(mismatch) {
        pieces.starting_at[from].push(Piece { until, mismatch })
        pieces.best_split[(from, until)] = mismatch
      } else if apart is some(mismatch) {
        pieces.best_split[(from, until)] = mismatch
      }
    }
  }

  pieces
}

// Whether the timers from a position to the end can be split into pieces that are all square.
fn Pieces.can_be_square_from(self, from: Size) -> Bool {
  count = @starting_at.size
  from == count or @best_split.get((from, count)) == 0
}

// A customer who can be square isn't given a longer run that's only close.
fn Pieces.longest_from(self, from: Size) -> Piece? {
  if not @can_be_square_from(from) { return @starting_at[from].last() }
  @starting_at[from].last_where(piece => piece.mismatch == 0 and @can_be_square_from(piece.until))
}

// Splits a series into runs and single timers, taking the earliest run and then the longest.
fn split_into_runs(lineup: Lineup, timers: [Size]) -> List<List<Size>> {
  pieces = find_pieces(Series(lineup, timers))
  var runs = List<List<Size>>(), from = 0
  while from < timers.size {
    until = pieces.longest_from(from)?.until else from + 1
    runs.push(copy timers[from..until])
    from = until
  }

  runs
}

// Which sessions are in a run with which.
pub type Runs {
  earlier: Map<Size, Size> = Map(),  // the session before each in its run
  continued: Set<Size> = Set(),      // the sessions that have one after them
}

// Returns the session before this one in its run, if there's one.
pub fn Runs.previous(self, session: Size) -> Size? { @earlier.get(session) }

// Whether a session is in a run, and isn't its last.
pub fn Runs.goes_on_after(self, session: Size) -> Bool { @continued.has(session) }

fn Runs.add(edit self, run: [Size]) {
  for i in 1..run.size {
    @earlier[run[i]] = run[i - 1]
    @continued.add(run[i - 1])
  }
}

pub fn find_runs(lineup: Lineup) -> Runs {
  var runs = Runs {}, restarts = Set<Size>()
  for first, session in lineup.evidence.book.sessions {
    if session.customer is not none or restarts.has(first) { continue }
    var timers: List<Size> = [first]
    while lineup.restart_of(timers[timers.size - 1]) is some(next) { timers.push(next) }
    if timers.size == 1 { continue }
    restarts.extend(timers[1..])
    for run in split_into_runs(lineup, timers) { runs.add(run) }
  }

  runs
}

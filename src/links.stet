// Judges whether an unnamed session is the same customer as an earlier visit, and how strong the
// grounds are. A wrong link hides unpaid use, so it takes more to believe in another seat, or in a
// session that someone paid to start.
import ./book { close_enough }
import ./clock { Span }
import ./lineup { Lineup }
import ./runs { Runs }
import ./visit { Visit }

// The grounds for a link, with the strongest in tier 1. A match is when the time used adds up to
// the time bought.
table Grounds            | tier: Int {
  same_seat_match        | 1
  same_seat_after_outage | 2
  night_kept_whole       | 2
  move_match             | 3
  same_seat              | 4
  move                   | 5
}

// Lower is better, and the fields count in this order.
pub data Rank {
  tier: Int,
  mismatch: Int,  // the minutes that don't add up once the session has joined the visit
  wait: Int,      // between the visit's end and the session's start, with the power on
}

pub Rank is Ordered

// A visit, and a later session that might continue it.
pub data Pairing { lineup: read Lineup, earlier: read Visit, next: Size }

fn Pairing.is_same_seat(self) -> Bool {
  @lineup.session(@earlier.last_session()).seat == @lineup.session(@next).seat
}

// Settles the visit with these timers added.
fn Pairing.joined_with(self, timers: [Size]) -> Visit {
  @lineup.evidence.settle(@earlier.sessions + timers)
}

// A payment that's noted between two sessions is taken to open the second, but it may have been a
// late one for the first.
fn Pairing.may_settle_debt(self) -> Bool {
  @is_same_seat() and not @earlier.unpaid.is_empty() and @lineup.alone[@next].owed_minutes() > 0
}

// Whether the visit lasted longer for a power cut, and has just used up its time.
fn Pairing.made_up_for_cut(self) -> Bool {
  book = @lineup.evidence.book
  span = Span {
    from: @earlier.start(book),
    until: @lineup.session(@earlier.last_session()).span.until,
  }

  @earlier.is_match() and book.powered_minutes(span) < span.size()
}

// A customer who lost time to a power cut may have bought the night at the next timer on their
// seat, or after more cuts, at a later one. Taken for a newcomer's, that package would begin with
// the new timer, and the cut would have shortened it. This returns the timers from `next` to that
// one.
fn Pairing.timers_to_night(self) -> List<Size>? {
  if not @is_same_seat() { return none }
  if @lineup.restart_of(@earlier.last_session()) != @next and not @made_up_for_cut() { return none }
  var timers: List<Size> = [@next], last = @next
  while not @lineup.alone[last].purchases.any(purchase => purchase.reading.has_hours()) {
    last = try @lineup.restart_of(last)
    timers.push(last)
  }

  timers
}

// Whether a power cut would shorten a night package, if `next` were taken for a newcomer. `joined`
// is the visit with `next` added.
fn Pairing.keeps_night_whole(self, joined: Visit) -> Bool {
  timers = @timers_to_night() else return false
  if timers.size == 1 { return joined.lengthens_package(@lineup.alone[@next]) }
  @joined_with(timers).lengthens_package(@lineup.evidence.settle(timers))
}

// Whether the session's own payments leave its first minutes unpaid, as a night package does that's
// started early.
fn Pairing.starts_unpaid(self) -> Bool {
  @lineup.alone[@next].unpaid.first()?.span.from == @lineup.session(@next).span.from
}

// Here and below, `explained` is how many fewer minutes are unpaid in `joined` than with the visit
// and the session apart.
fn Pairing.grounds_on_same_seat(self, joined: Visit, explained: Int) -> Grounds? {
  if explained > 0 and joined.is_match() { return :same_seat_match }
  if explained < 0 or @earlier.owed_minutes() == 0 { return none }
  is_likely = explained > close_enough or not @lineup.has_opening(@next)
  stopped = @lineup.session(@earlier.last_session())
  if @lineup.evidence.book.has_outage_between(stopped, @lineup.session(@next)) {
    if is_likely or (explained > 0 and @starts_unpaid()) { :same_seat_after_outage } else { none }
  } else {
    if is_likely { :same_seat } else { none }
  }
}

fn Pairing.grounds_for_move(self, joined: Visit, explained: Int) -> Grounds? {
  if explained > close_enough and joined.is_match() { return :move_match }
  is_likely =
    explained > 0 and @earlier.owed_minutes() > close_enough and not @lineup.has_opening(@next)
  if is_likely { :move } else { none }
}

// Whether the visit pays for some of these timers' unpaid use, or for time that their package would
// otherwise go back over, or adds up with them at least as well as they do alone.
fn Pairing.helps(self, timers: [Size]) -> Bool {
  apart = @lineup.evidence.settle(timers)
  joined = @joined_with(timers)
  explained = apart.unpaid_minutes() - joined.unpaid_minutes()
  if not @is_same_seat() { return explained > close_enough }
  explained > 0
    or apart.lengthens_package(joined)
    or (joined.is_match() and joined.mismatch() <= apart.mismatch())
}

// A run adds up by itself, so one that starts at `next` may have no use for the visit. The timers
// that follow it on its seat count too, for as long as they need credit.
fn Pairing.starts_self_sufficient_run(self, runs: Runs) -> Bool {
  if not runs.goes_on_after(@next) { return false }
  var timers: List<Size> = [@next], last = @next
  while runs.goes_on_after(last) or not @helps(timers) {
    last = @lineup.next_on_seat(last) else return true
    if runs.previous(last) is none and not @lineup.needs_credit(last) { return true }
    timers.push(last)
  }

  false
}

// There are two reasons to link. One is that a power cut would otherwise shorten a night package.
// The other is that there's a use for the credit, which a run that adds up may not have.
fn Pairing.grounds(self, runs: Runs, joined: Visit) -> Grounds? {
  explained =
    @earlier.unpaid_minutes() + @lineup.alone[@next].unpaid_minutes() - joined.unpaid_minutes()
  by_credit = if @is_same_seat() {
    @grounds_on_same_seat(joined, explained)
  } else {
    @grounds_for_move(joined, explained)
  }

  if explained >= 0 and @keeps_night_whole(joined) {
    return if by_credit is some(:same_seat_match) { by_credit } else { :night_kept_whole }
  }

  if by_credit is none or @starts_self_sufficient_run(runs) { none } else { by_credit }
}

// Whether a link could change anything. This is quick, so ask it before `rank`.
pub fn Pairing.may_matter(self) -> Bool {
  @lineup.needs_credit(@next) or @may_settle_debt() or @timers_to_night() is not none
}

// Returns none unless the session is likely to be the visit's customer.
pub fn Pairing.rank(self, runs: Runs) -> Rank? {
  joined = @joined_with([@next])
  grounds = try @grounds(runs, joined)
  wait = (@lineup.starts[@next] - @lineup.ends[@earlier.last_session()]).abs()
  Rank { tier: grounds.tier, mismatch: joined.mismatch(), wait }
}

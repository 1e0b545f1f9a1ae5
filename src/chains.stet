// Chains sessions into visits. Unless the owner names the customer, a session continues a visit
// only if it starts about when the visit stopped, and has a use for its credit or is in a run with
// its last session.
import ./book { close_enough }
import ./clock { Span }
import ./lineup { Lineup }
import ./runs { Runs, find_runs }
import ./settled { all_ignore_cuts, are_settled, bring_nothing, times_seated }
import ./visit { Evidence, Visit }

// The grounds for a link, strongest first. A match is when the time used adds up to the time
// bought.
type Grounds = same_seat_match | same_seat_after_outage | move_match | same_seat | move

// Lower is better: the grounds, then the minutes that don't add up, and then the wait.
type Rank = (Int, Int, Int)

type Link { visit: Size, session: Size, rank: Rank }

type Chainer {
  lineup: read Lineup,
  runs: Runs,
  visits: List<Visit> = [],
  open: List<Size> = [],                    // the visits that may still be continued
  ranks: Map<(Size, Size), Rank?> = Map(),  // a cache, by a visit's last session and the next
}

// A payment that's noted between two sessions is taken to open the second, but it may have been a
// late one for the first.
fn Chainer.may_settle_debt(self, earlier: Visit, next: Size) -> Bool {
  @lineup.session(earlier.last_session()).seat == @lineup.session(next).seat
    and not earlier.unpaid.is_empty()
    and @lineup.alone[next].owed_minutes() > 0
}

// Whether a visit lasted longer for a power cut, and has just used up its time.
fn Chainer.made_up_for_cut(self, earlier: Visit) -> Bool {
  span = Span {
    from: earlier.start(@lineup.evidence.book),
    until: @lineup.session(earlier.last_session()).span.until,
  }

  earlier.is_match() and @lineup.evidence.book.powered_minutes(span) < span.size()
}

// A customer who lost time to a power cut may have bought the night at the next timer on their
// seat, or after more cuts, at a later one. Taken for a newcomer's, that package would begin with
// the new timer, and the cut would have shortened it. This returns the timers from `next` to that
// one.
fn Chainer.timers_to_night(self, earlier: Visit, next: Size) -> List<Size>? {
  stopped = earlier.last_session()
  if @lineup.session(stopped).seat != @lineup.session(next).seat { return none }
  if @lineup.restart_of(stopped) != next and not @made_up_for_cut(earlier) { return none }
  var timers: List<Size> = [next], last = next
  while not @lineup.alone[last].purchases.any(purchase => purchase.reading.has_hours()) {
    last = try @lineup.restart_of(last)
    timers.push(last)
  }

  timers
}

// Whether a power cut would shorten a night package, if `next` were taken for a newcomer.
fn Chainer.keeps_night_whole(self, earlier: Visit, next: Size) -> Bool {
  @timers_to_night(earlier, next) is some(timers)
    and @lineup.evidence.settle(earlier.sessions + timers)
      .lengthens_package(@lineup.evidence.settle(timers))
}

// Whether a session's own payments leave its first minutes unpaid, as a night package does that's
// started early.
fn Chainer.starts_unpaid(self, session: Size) -> Bool {
  @lineup.alone[session].unpaid.first()?.span.from == @lineup.session(session).span.from
}

// Returns none unless `next` is likely to be the same customer. A wrong link hides unpaid use, so
// it takes more to believe in another seat, or in a session that someone paid to start.
fn Chainer.grounds(self, earlier: Visit, next: Size, joined: Visit) -> Grounds? {
  before = @lineup.session(earlier.last_session())
  has_opening = @lineup.has_opening(next)
  explained =
    earlier.unpaid_minutes() + @lineup.alone[next].unpaid_minutes() - joined.unpaid_minutes()

  if before.seat != @lineup.session(next).seat {
    if explained > close_enough and joined.is_match() { return :move_match }
    is_likely = explained > 0 and earlier.owed_minutes() > close_enough and not has_opening
    return if is_likely { :move } else { none }
  }

  if explained > 0 and joined.is_match() { return :same_seat_match }
  if explained < 0 { return none }
  if @keeps_night_whole(earlier, next) { return :same_seat_after_outage }
  if earlier.owed_minutes() == 0 { return none }
  is_after_outage = @lineup.evidence.book.has_outage_between(before, @lineup.session(next))
  if is_after_outage and explained > 0 and @starts_unpaid(next) { return :same_seat_after_outage }
  if has_opening and explained <= close_enough { return none }
  if is_after_outage { :same_seat_after_outage } else { :same_seat }
}

// Whether a visit pays for some of these timers' unpaid use, or for time that their package would
// otherwise go back over, or adds up with them at least as well as they do alone. It takes more to
// believe in another seat.
fn Chainer.is_better_with(self, earlier: Visit, timers: [Size]) -> Bool {
  apart = @lineup.evidence.settle(timers)
  joined = @lineup.evidence.settle(earlier.sessions + timers)
  explained = apart.unpaid_minutes() - joined.unpaid_minutes()
  if @lineup.session(earlier.last_session()).seat != @lineup.session(timers[0]).seat {
    return explained > close_enough
  }

  explained > 0
    or apart.lengthens_package(joined)
    or (joined.is_match() and joined.mismatch() <= apart.mismatch())
}

// A run adds up by itself, so it may have no use for an earlier visit that its first timer would
// continue. The timers that follow it on its seat count too, for as long as they need credit.
fn Chainer.run_needs(self, earlier: Visit, first: Size) -> Bool {
  var timers: List<Size> = [first], last = first
  while @runs.goes_on_after(last) or not @is_better_with(earlier, timers) {
    last = @lineup.next_on_seat(last) else return false
    if @runs.previous(last) is none and not @lineup.needs_credit(last) { return false }
    timers.push(last)
  }

  true
}

fn Chainer.rank(self, earlier: Visit, next: Size) -> Rank? {
  joined = @lineup.evidence.settle(earlier.sessions + [next])
  grounds = try @grounds(earlier, next, joined)
  if @runs.goes_on_after(next)
      and not @run_needs(earlier, next)
      and not @keeps_night_whole(earlier, next) {
    return none
  }

  (
    Int(grounds),
    joined.mismatch(),
    (@lineup.starts[next] - @lineup.ends[earlier.last_session()]).abs(),
  )
}

fn Chainer.link(edit self, at: Size, session: Size) -> Link? {
  last = @visits[at].last_session()
  may_matter = @lineup.needs_credit(session)
    or @may_settle_debt(@visits[at], session)
    or @timers_to_night(@visits[at], session) is not none
  if not may_matter { return none }
  if not @ranks.has((last, session)) { @ranks[(last, session)] = @rank(@visits[at], session) }
  Link { visit: at, session, rank: try @ranks[(last, session)] }
}

// A timer that's shorter than the gap still comes before the later ones on its seat. A visit can
// only pass over one that's plainly someone else's, who paid for it and has no time left.
fn Chainer.skips_a_timer(edit self, at: Size, session: Size) -> Bool {
  last = @visits[at].last_session()
  var later = session
  while @lineup.previous[later] is some(between) and @lineup.follows_in_time(last, between) {
    is_spent = @lineup.has_opening(between) and @lineup.alone[between].owed_minutes() == 0
    if not is_spent or @link(at, between) is not none { return true }
    later = between
  }

  false
}

fn Chainer.links_to(edit self, session: Size) -> List<Link> {
  var links = List<Link>()
  if @lineup.session(session).customer is not none or @runs.previous(session) is not none {
    return links
  }

  for at in copy @open {
    last = @visits[at].last_session()
    if not @lineup.follows_in_time(last, session) or @runs.goes_on_after(last) { continue }
    if @skips_a_timer(at, session) { continue }
    if @link(at, session) is some(link) { links.push(link) }
  }

  links
}

// Whether a rival's link would leave out a short session that the time adds up better with.
fn Chainer.leaves_out(self, session: Size, rival: Link) -> Bool {
  if not @lineup.follows_in_time(session, rival.session) { return false }
  both = @lineup.evidence.settle(@visits[rival.visit].sessions + [session, rival.session])
  both.is_match() and both.mismatch() < rival.rank.1
}

// Returns the visit that a session continues. After a power cut many customers come back at once,
// so the sessions that are about to start compete with it, and the strongest links win.
fn Chainer.visit_continued_by(edit self, session: Size) -> Size? {
  if @runs.previous(session) is some(earlier) {
    return @open.first_where(at => @visits[at].last_session() == earlier)
      else panic("nothing else continues a run")
  }

  var links = @links_to(session)
  if links.is_empty() { return none }
  wanted = Set.of(links.map(link => link.visit))
  for rival in session + 1..@lineup.starts.size {
    if @lineup.starts[rival] > @lineup.starts[session] + @lineup.gap + close_enough { break }
    links.append(@links_to(rival))
  }

  links.sort_by(link => link.rank)
  var taken_visits = Set<Size>(), taken_sessions = Set<Size>()
  for link in links {
    if taken_visits.has(link.visit) or taken_sessions.has(link.session) { continue }
    if link.session == session { return link.visit }
    if wanted.has(link.visit) and @leaves_out(session, link) { continue }
    taken_visits.add(link.visit)
    taken_sessions.add(link.session)
  }

  none
}

// Sessions have to be added in order.
fn Chainer.add(edit self, session: Size) {
  proved require are_settled(@visits, @lineup.evidence)
  proved require all_ignore_cuts(@visits, @lineup.evidence) and bring_nothing(@visits)
  claim all_ignore_cuts(@visits, @lineup.evidence) and bring_nothing(@visits)
  claim are_settled(@visits, @lineup.evidence) and @lineup == old @lineup
  claim every other: Size {
    times_seated(@visits, other) == times_seated(old @visits, other) + Int(other == session)
  }

  @open = @open.filter(
    at => @lineup.ends[@visits[at].last_session()] + @lineup.gap >= @lineup.starts[session]
  )
  if @visit_continued_by(session) is some(at) {
    var sessions = replace(edit @visits[at].sessions, [])
    sessions.push(session)
    @visits[at] = @lineup.evidence.settle(sessions)
  } else {
    @open.push(@visits.size)
    @visits.push(@lineup.alone[session])
  }
}

// Returns the visits of the sessions that have no name.
pub fn guess_visits(evidence: Evidence, gap: Int) -> List<Visit> {
  claim are_settled(result, evidence)
    and all_ignore_cuts(result, evidence)
    and bring_nothing(result)
  claim every session: Size {
    times_seated(result, session)
      == Int(evidence.book.sessions.get(session) is some(timer) and timer.customer is none)
  }

  sessions = evidence.book.sessions
  lineup = Lineup(evidence, gap)
  var chainer = Chainer { lineup, runs: find_runs(lineup) }
  for at, session in sessions {
    invariant chainer.lineup == lineup
      and are_settled(chainer.visits, evidence)
      and all_ignore_cuts(chainer.visits, evidence)
      and bring_nothing(chainer.visits)
    invariant every other: Size {
      times_seated(chainer.visits, other) == Int(other < at and sessions[other].customer is none)
    }

    if session.customer is none { chainer.add(at) }
  }

  take chainer.visits
}

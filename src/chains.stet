// Chains sessions into visits. Unless the owner names the customer, a session continues a visit
// only if it starts about when the visit stopped, and has a use for its credit or is in a run with
// its last session.
import ./book { Session, close_enough }
import ./breaks { split_at_breaks }
import ./clock { Minute, Span }
import ./customers
import ./runs { split_into_runs }
import ./settled {
  all_ignore_cuts, are_settled, bring_nothing, is_settled, lines_of, times_brought, times_paid,
  times_seated, total_owed, total_unpaid,
}
import ./sittings { groups_to_read }
import ./visit { Evidence, Visit }

// The grounds for a link, strongest first. A match is when the time used adds up to the time
// bought.
type Grounds = same_seat_match | same_seat_after_outage | move_match | same_seat | move

// Lower is better: the grounds, then the minutes that don't add up, and then the wait.
type Rank = (Int, Int, Int)

type Link { visit: Size, session: Size, rank: Rank }

type Chainer {
  evidence: read Evidence,
  gap: Int,
  starts: List<Minute>,  // each session's, in powered time
  ends: List<Minute>,
  previous: List<Size?>,  // the last unnamed session before each on its seat
  alone: List<Visit>,     // each session, settled by itself
  next_in_run: Map<Size, Size> = Map(),
  visits: List<Visit> = [],
  open: List<Size> = [],                    // the visits that may still be continued
  ranks: Map<(Size, Size), Rank?> = Map(),  // a cache, by a visit's last session and the next
}

fn last_session(found: Visit) -> Size { found.sessions.last() else panic("it has a session") }

fn Chainer.session(self, at: Size) -> read Session { @evidence.book.sessions[at] }

fn Chainer.needs_credit(self, session: Size) -> Bool {
  not @evidence.placing.sessions[session].has_opening or not @alone[session].unpaid.is_empty()
}

// A payment that's noted between two sessions is taken to open the second, but it may have been a
// late one for the first.
fn Chainer.may_settle_debt(self, earlier: Visit, next: Size) -> Bool {
  @session(last_session(earlier)).seat == @session(next).seat
    and not earlier.unpaid.is_empty()
    and @alone[next].owed_minutes() > 0
}

// Returns the next timer on a session's seat, if it has no name and starts within the gap.
fn Chainer.next_on_seat(self, session: Size) -> Size? {
  for later in session + 1..@starts.size {
    if @starts[later] > @ends[session] + @gap { break }
    if @session(later).seat != @session(session).seat { continue }
    return if @session(later).customer is none { later } else { none }
  }

  none
}

// The same, if a power cut comes between them.
fn Chainer.restart_of(self, session: Size) -> Size? {
  next = try @next_on_seat(session)
  if @evidence.book.has_outage_between(@session(session), @session(next)) { next } else { none }
}

// Returns the next timer of each that's in a run, and isn't its last.
fn Chainer.find_runs(self) -> Map<Size, Size> {
  var next_in_run = Map<Size, Size>(), restarts = Set<Size>()
  for first, session in @evidence.book.sessions {
    if session.customer is not none or restarts.has(first) { continue }
    var timers: List<Size> = [first]
    while @restart_of(timers[timers.size - 1]) is some(next) { timers.push(next) }
    if timers.size == 1 { continue }
    restarts.extend(timers[1..])
    for run in split_into_runs(@evidence, @alone, timers) {
      for i in 1..run.size { next_in_run[run[i - 1]] = run[i] }
    }
  }

  next_in_run
}

fn Chainer.previous_in_run(self, session: Size) -> Size? {
  earlier = try @previous[session]
  if @next_in_run.has(earlier) { earlier } else { none }
}

// Whether a visit lasted longer for a power cut, and has just used up its time.
fn Chainer.made_up_for_cut(self, earlier: Visit) -> Bool {
  span = Span {
    from: earlier.start(@evidence.book),
    until: @session(last_session(earlier)).span.until,
  }

  earlier.is_match() and @evidence.book.powered_minutes(span) < span.size()
}

// A customer who lost time to a power cut may have bought the night at the next timer on their
// seat, or after more cuts, at a later one. Taken for a newcomer's, that package would begin with
// the new timer, and the cut would have shortened it. This returns the timers from `next` to that
// one.
fn Chainer.timers_to_night(self, earlier: Visit, next: Size) -> List<Size>? {
  stopped = last_session(earlier)
  if @session(stopped).seat != @session(next).seat { return none }
  if @restart_of(stopped) != next and not @made_up_for_cut(earlier) { return none }
  var timers: List<Size> = [next], last = next
  while not @alone[last].purchases.any(purchase => purchase.reading.has_hours()) {
    last = try @restart_of(last)
    timers.push(last)
  }

  timers
}

// Whether a power cut would shorten a night package, if `next` were taken for a newcomer.
fn Chainer.keeps_night_whole(self, earlier: Visit, next: Size) -> Bool {
  @timers_to_night(earlier, next) is some(timers)
    and @evidence.settle(earlier.sessions + timers).lengthens_package(@evidence.settle(timers))
}

// Whether a session's own payments leave its first minutes unpaid, as a night package does that's
// started early.
fn Chainer.starts_unpaid(self, session: Size) -> Bool {
  @alone[session].unpaid.first()?.span.from == @session(session).span.from
}

// The attendant may start the new timer a little before stopping the old one.
fn Chainer.follows_in_time(self, last: Size, next: Size) -> Bool {
  @starts[next] <= @ends[last] + @gap
    and @session(next).span.from >= @session(last).span.until - close_enough
    and @session(next).span.until > @session(last).span.until
}

// Returns none unless `next` is likely to be the same customer. A wrong link hides unpaid use, so
// it takes more to believe in another seat, or in a session that someone paid to start.
fn Chainer.grounds(self, earlier: Visit, next: Size, joined: Visit) -> Grounds? {
  before = @session(last_session(earlier))
  has_opening = @evidence.placing.sessions[next].has_opening
  explained = earlier.unpaid_minutes() + @alone[next].unpaid_minutes() - joined.unpaid_minutes()

  if before.seat != @session(next).seat {
    if explained > close_enough and joined.is_match() { return :move_match }
    is_likely = explained > 0 and earlier.owed_minutes() > close_enough and not has_opening
    return if is_likely { :move } else { none }
  }

  if explained > 0 and joined.is_match() { return :same_seat_match }
  if explained < 0 { return none }
  if @keeps_night_whole(earlier, next) { return :same_seat_after_outage }
  if earlier.owed_minutes() == 0 { return none }
  is_after_outage = @evidence.book.has_outage_between(before, @session(next))
  if is_after_outage and explained > 0 and @starts_unpaid(next) { return :same_seat_after_outage }
  if has_opening and explained <= close_enough { return none }
  if is_after_outage { :same_seat_after_outage } else { :same_seat }
}

// Whether a visit pays for some of these timers' unpaid use, or for time that their package would
// otherwise go back over, or adds up with them at least as well as they do alone. It takes more to
// believe in another seat.
fn Chainer.is_better_with(self, earlier: Visit, timers: [Size]) -> Bool {
  apart = @evidence.settle(timers)
  joined = @evidence.settle(earlier.sessions + timers)
  explained = apart.unpaid_minutes() - joined.unpaid_minutes()
  if @session(last_session(earlier)).seat != @session(timers[0]).seat {
    return explained > close_enough
  }

  explained > 0
    or apart.lengthens_package(joined)
    or (joined.is_match() and joined.mismatch() <= apart.mismatch())
}

// A run adds up by itself, so it may have no use for an earlier visit that its first timer would
// continue. The timers that follow it on its seat count too, for as long as they need credit.
fn Chainer.run_needs(self, earlier: Visit, first: Size) -> Bool {
  var timers: List<Size> = [first], last = first
  while @next_in_run.has(last) or not @is_better_with(earlier, timers) {
    last = @next_on_seat(last) else return false
    if @previous_in_run(last) is none and not @needs_credit(last) { return false }
    timers.push(last)
  }

  true
}

fn Chainer.rank(self, earlier: Visit, next: Size) -> Rank? {
  joined = @evidence.settle(earlier.sessions + [next])
  grounds = try @grounds(earlier, next, joined)
  if @next_in_run.has(next)
      and not @run_needs(earlier, next)
      and not @keeps_night_whole(earlier, next) {
    return none
  }

  (Int(grounds), joined.mismatch(), (@starts[next] - @ends[last_session(earlier)]).abs())
}

fn Chainer.link(edit self, at: Size, session: Size) -> Link? {
  last = last_session(@visits[at])
  may_matter = @needs_credit(session)
    or @may_settle_debt(@visits[at], session)
    or @timers_to_night(@visits[at], session) is not none
  if not may_matter { return none }
  if not @ranks.has((last, session)) { @ranks[(last, session)] = @rank(@visits[at], session) }
  Link { visit: at, session, rank: try @ranks[(last, session)] }
}

// A timer that's shorter than the gap still comes before the later ones on its seat. A visit can
// only pass over one that's plainly someone else's, who paid for it and has no time left.
fn Chainer.skips_a_timer(edit self, at: Size, session: Size) -> Bool {
  last = last_session(@visits[at])
  var later = session
  while @previous[later] is some(between) and @follows_in_time(last, between) {
    is_spent =
      @evidence.placing.sessions[between].has_opening and @alone[between].owed_minutes() == 0
    if not is_spent or @link(at, between) is not none { return true }
    later = between
  }

  false
}

fn Chainer.links_to(edit self, session: Size) -> List<Link> {
  var links = List<Link>()
  if @session(session).customer is not none or @previous_in_run(session) is not none {
    return links
  }

  for at in copy @open {
    last = last_session(@visits[at])
    if not @follows_in_time(last, session) or @next_in_run.has(last) { continue }
    if @skips_a_timer(at, session) { continue }
    if @link(at, session) is some(link) { links.push(link) }
  }

  links
}

// Whether a rival's link would leave out a short session that the time adds up better with.
fn Chainer.leaves_out(self, session: Size, rival: Link) -> Bool {
  if not @follows_in_time(session, rival.session) { return false }
  both = @evidence.settle(@visits[rival.visit].sessions + [session, rival.session])
  both.is_match() and both.mismatch() < rival.rank.1
}

// Returns the visit that a session continues. After a power cut many customers come back at once,
// so the sessions that are about to start compete with it, and the strongest links win.
fn Chainer.visit_continued_by(edit self, session: Size) -> Size? {
  if @previous_in_run(session) is some(earlier) {
    return @open.first_where(at => last_session(@visits[at]) == earlier)
      else panic("nothing else continues a run")
  }

  var links = @links_to(session)
  if links.is_empty() { return none }
  wanted = Set.of(links.map(link => link.visit))
  for rival in session + 1..@starts.size {
    if @starts[rival] > @starts[session] + @gap + close_enough { break }
    links.append(@links_to(rival))
  }

  links.sort_by(link => link.rank)
  var taken_visits = Set<Size>(), taken_sessions = Set<Size>()
  for link in links {
    if taken_visits.has(link.visit) or taken_sessions.has(link.session) { continue }
    if link.session == session { return link.visit }
    if wanted.has(link.visit) and @leaves_out(session, link) { continue }
    taken_visits.add(link.visit)
    taken_sessions.add(link.session)
  }

  none
}

// Sessions have to be added in order.
fn Chainer.add(edit self, session: Size) {
  proved require are_settled(@visits, @evidence) and are_settled(@alone, @evidence)
  proved require every at, found in @alone { found.sessions == [at] }
  proved require all_ignore_cuts(@visits, @evidence) and all_ignore_cuts(@alone, @evidence)
  proved require bring_nothing(@visits) and bring_nothing(@alone)
  claim all_ignore_cuts(@visits, @evidence) and bring_nothing(@visits)
  claim are_settled(@visits, @evidence) and @alone == old @alone and @evidence == old @evidence
  claim every other: Size {
    times_seated(@visits, other) == times_seated(old @visits, other) + Int(other == session)
  }

  @open = @open.filter(at => @ends[last_session(@visits[at])] + @gap >= @starts[session])
  if @visit_continued_by(session) is some(at) {
    var sessions = replace(edit @visits[at].sessions, [])
    sessions.push(session)
    @visits[at] = @evidence.settle(sessions)
  } else {
    @open.push(@visits.size)
    @visits.push(@alone[session])
  }
}

fn previous_on_seat(sessions: [Session]) -> List<Size?> {
  var previous = List<Size?>(), latest = Map<Text, Size>()
  for at, session in sessions {
    previous.push(latest.get(session.seat))
    if session.customer is none { latest[session.seat] = at }
  }

  previous
}

fn guess_visits(evidence: Evidence, gap: Int) -> List<Visit> {
  claim are_settled(result, evidence)
    and all_ignore_cuts(result, evidence)
    and bring_nothing(result)
  claim every session: Size {
    times_seated(result, session)
      == Int(evidence.book.sessions.get(session) is some(timer) and timer.customer is none)
  }

  sessions = evidence.book.sessions
  var chainer = Chainer {
    evidence,
    gap,
    starts: sessions.map(session => evidence.book.powered_time(session.span.from)),
    ends: sessions.map(session => evidence.book.powered_time(session.span.until)),
    previous: previous_on_seat(sessions),
    alone: List.filled_by(sessions.size, session => evidence.settle([session])),
  }

  chainer.next_in_run = chainer.find_runs()
  spec alone = chainer.alone
  prove are_settled(alone, evidence) and every at, found in alone { found.sessions == [at] }
  prove all_ignore_cuts(alone, evidence) and bring_nothing(alone)
  for at, session in sessions {
    invariant chainer.evidence == evidence
      and chainer.alone == alone
      and are_settled(chainer.visits, evidence)
      and all_ignore_cuts(chainer.visits, evidence)
      and bring_nothing(chainer.visits)
    invariant every other: Size {
      times_seated(chainer.visits, other) == Int(other < at and sessions[other].customer is none)
    }

    if session.customer is none { chainer.add(at) }
  }

  take chainer.visits
}

// A customer who tops up just as their time runs out carries no credit over, so nothing links their
// sessions. This shows them as one visit if the timer restarts within a minute. The parts aren't
// settled again, since it may just as well be the next customer in the queue.
fn join_top_ups(evidence: Evidence, take visits: List<Visit>) -> List<Visit> {
  proved require are_settled(visits, evidence) and bring_nothing(visits)
  claim are_settled(result, evidence) and bring_nothing(result)
  claim every session: Size {
    times_seated(result, session) == times_seated(old visits, session)
  }

  // It changes no figure.
  claim result.sum(found => total_owed(found)) == (old visits).sum(found => total_owed(found))
  claim result.sum(found => total_unpaid(found)) == (old visits).sum(found => total_unpaid(found))

  var joined = List<Visit>(), ran_out = Map<(Text, Int), Size>()
  for i, next in take visits {
    invariant are_settled(joined, evidence) and bring_nothing(joined)
    invariant every session: Size {
      times_seated(joined, session) == times_seated((old visits)[..i], session)
    }

    invariant joined.sum(found => total_owed(found))
      == (old visits)[..i].sum(found => total_owed(found))
    invariant joined.sum(found => total_unpaid(found))
      == (old visits)[..i].sum(found => total_unpaid(found))

    first = evidence.book.sessions[next.sessions[0]]
    last = evidence.book.sessions[last_session(next)]
    earlier =
      ran_out.get((first.seat, first.span.from)) else ran_out.get((first.seat, first.span.from - 1))
    var at = joined.size
    has_opening = evidence.placing.sessions[next.sessions[0]].has_opening

    // A one-minute timer may have topped that visit up already.
    if has_opening and earlier is some(found) and joined[found].mismatch() == 0 {
      at = found
      spec before = joined[at]
      joined[at].append(next)
      proof settled.join_is_settled(joined[at], before, next, evidence.book)
    } else {
      joined.push(next)
    }

    if next.mismatch() == 0 { ran_out[(last.seat, last.span.until)] = at }
  }

  joined
}

fn settle_named(evidence: Evidence, sessions: [Size], owed_lines: [Size], gap: Int) -> Visit {
  claim is_settled(result, evidence.book) and settled.has_its_payments(result, evidence.placing)
  claim result.sessions == sessions and lines_of(result) == owed_lines

  // Each side of a break is grouped by itself, and each group is read as `settle` reads it alone.
  // So nothing on one side changes how another is read, and the cuts within a group are ignored.
  claim every side in split_at_breaks(evidence.book, sessions, gap) {
    every group in groups_to_read(evidence, side, gap) {
      every alone in evidence.settle(group).purchases { settled.has_purchase(result, alone) }
    }
  }

  sides = split_at_breaks(evidence.book, sessions, gap)
  var groups = List<List<Size>>()
  for i, side in sides {
    invariant is_permutation(groups.flat_map(group => group), sides[..i].flat_map(done => done))
    invariant every done in sides[..i] {
      every group in groups_to_read(evidence, done, gap) { groups.has(group) }
    }

    groups.append(groups_to_read(evidence, side, gap))
  }

  evidence.settle_groups(sessions, groups, owed_lines)
}

fn named_visits(evidence: Evidence, gap: Int) -> List<Visit> {
  claim are_settled(result, evidence)
  claim every session: Size {
    times_seated(result, session)
      == Int(evidence.book.sessions.get(session) is some(timer) and timer.customer is not none)
  }

  claim every line: Size {
    times_brought(result, line) == Int(line < evidence.book.owed_lines.size)
  }

  claim every found in result {
    found == settle_named(evidence, found.sessions, lines_of(found), gap)
  }

  named = customers.named_records(evidence.book)
  visits = named.map(records => settle_named(evidence, records.sessions, records.owed_lines, gap))

  // Each visit has just the records that it was settled from.
  prove every i, found in visits {
    found.sessions == named[i].sessions and lines_of(found) == named[i].owed_lines
  }

  visits
}

// Returns the visits in order of time. `gap` is the longest wait between two sessions of a visit,
// not counting power cuts.
pub fn find_visits(evidence: Evidence, gap: Int) -> List<Visit> {
  // However the guesses fall, each session, each payment and each owed line is in exactly one
  // visit.
  claim every session: Size {
    times_seated(result, session) == Int(session < evidence.book.sessions.size)
  }

  claim every payment: Size {
    times_paid(result, payment) == Int(payment < evidence.book.payments.size)
  }

  claim every line: Size {
    times_brought(result, line) == Int(line < evidence.book.owed_lines.size)
  }

  claim every found in result { is_settled(found, evidence.book) }

  // No payment moves from the session that it was placed at to another customer's visit.
  claim every found in result {
    found.sessions.is_empty() or settled.has_its_payments(found, evidence.placing)
  }

  var visits = join_top_ups(evidence, guess_visits(evidence, gap))
  visits.append(named_visits(evidence, gap))
  proof settled.payments_follow_sessions(visits, evidence)
  spec seated = visits
  for i, payment in evidence.placing.unplaced {
    invariant every found in visits { is_settled(found, evidence.book) }
    invariant every found in visits {
      found.sessions.is_empty() or settled.has_its_payments(found, evidence.placing)
    }

    invariant every session: Size {
      times_seated(visits, session) == times_seated(seated, session)
    }

    invariant every line: Size { times_brought(visits, line) == times_brought(seated, line) }
    invariant every sold: Size {
      times_paid(visits, sold)
        == times_paid(seated, sold) + evidence.placing.unplaced[..i].count_of(sold)
    }

    visits.push(evidence.settle_unplaced(payment))
  }

  visits.sort_by(found => found.start(evidence.book))
  visits
}

// Chains the unnamed sessions into visits, in order of time. A session continues a visit if it's in
// a run with that visit's last session. Otherwise it has to start about when the visit stopped,
// have grounds for a link, and win against the other sessions that do.
import ./book { close_enough }
import ./evidence { Evidence }
import ./lineup { Lineup }
import ./links { Pairing, Rank }
import ./runs { Runs, find_runs }
import ./settled { all_ignore_cuts, are_settled, bring_nothing, times_seated }
import ./visit { Visit }

type Link { visit: Size, session: Size, rank: Rank }

type Chainer {
  lineup: read Lineup,
  runs: Runs,
  visits: List<Visit> = [],
  open: List<Size> = [],                    // the visits that may still be continued
  ranks: Map<(Size, Size), Rank?> = Map(),  // a cache, by a visit's last session and the next
}

fn Chainer.link(edit self, at: Size, session: Size) -> Link? {
  pairing = Pairing { lineup: @lineup, earlier: @visits[at], next: session }
  if not pairing.may_matter() { return none }
  key = (@visits[at].last_session(), session)
  if not @ranks.has(key) { @ranks[key] = pairing.rank(@runs) }
  Link { visit: at, session, rank: try @ranks[key] }
}

// A timer that's shorter than the gap still comes before the later ones on its seat. A visit can
// only pass over one that's plainly someone else's, who paid for it and has no time left.
fn Chainer.skips_a_timer(edit self, at: Size, session: Size) -> Bool {
  last = @visits[at].last_session()
  var later = session
  while @lineup.previous[later] is some(between) and @lineup.follows_in_time(last, between) {
    is_spent = @lineup.has_opening(between) and @lineup.alone[between].owed_minutes() == 0
    if not is_spent or @link(at, between) is not none { return true }
    later = between
  }

  false
}

fn Chainer.links_to(edit self, session: Size) -> List<Link> {
  var links = List<Link>()
  if @lineup.session(session).customer is not none or @runs.previous(session) is not none {
    return links
  }

  for at in copy @open {
    last = @visits[at].last_session()
    if not @lineup.follows_in_time(last, session) or @runs.goes_on_after(last) { continue }
    if @skips_a_timer(at, session) { continue }
    if @link(at, session) is some(link) { links.push(link) }
  }

  links
}

// Whether a rival's link would leave out a short session that the time adds up better with.
fn Chainer.leaves_out(self, session: Size, rival: Link) -> Bool {
  if not @lineup.follows_in_time(session, rival.session) { return false }
  both = @lineup.evidence.settle(@visits[rival.visit].sessions + [session, rival.session])
  both.is_match() and both.mismatch() < rival.rank.mismatch
}

// Returns the visit that a session continues. After a power cut many customers come back at once,
// so the sessions that are about to start compete with it, and the strongest links win.
fn Chainer.visit_continued_by(edit self, session: Size) -> Size? {
  if @runs.previous(session) is some(earlier) {
    return @open.first_where(at => @visits[at].last_session() == earlier)
      else panic("nothing else continues a run")
  }

  var links = @links_to(session)
  if links.is_empty() { return none }
  wanted = Set.of(links.map(link => link.visit))
  for rival in session + 1..@lineup.starts.size {
    if @lineup.starts[rival] > @lineup.starts[session] + @lineup.gap + close_enough { break }
    links.append(@links_to(rival))
  }

  links.sort_by(link => link.rank)
  var taken_visits = Set<Size>(), taken_sessions = Set<Size>()
  for link in links {
    if taken_visits.has(link.visit) or taken_sessions.has(link.session) { continue }
    if link.session == session { return link.visit }
    if wanted.has(link.visit) and @leaves_out(session, link) { continue }
    taken_visits.add(link.visit)
    taken_sessions.add(link.session)
  }

  none
}

// Sessions have to be added in order.
fn Chainer.add(edit self, session: Size) {
  proved require are_settled(@visits, @lineup.evidence)
  proved require all_ignore_cuts(@visits, @lineup.evidence) and bring_nothing(@visits)
  claim all_ignore_cuts(@visits, @lineup.evidence) and bring_nothing(@visits)
  claim are_settled(@visits, @lineup.evidence) and @lineup == old @lineup
  claim every other: Size {
    times_seated(@visits, other) == times_seated(old @visits, other) + Int(other == session)
  }

  @open = @open.filter(
    at => @lineup.ends[@visits[at].last_session()] + @lineup.gap >= @lineup.starts[session]
  )
  if @visit_continued_by(session) is some(at) {
    var sessions = replace(edit @visits[at].sessions, [])
    sessions.push(session)
    @visits[at] = @lineup.evidence.settle(sessions)
  } else {
    @open.push(@visits.size)
    @visits.push(@lineup.alone[session])
  }
}

// Returns the visits of the sessions that have no name.
pub fn guess_visits(evidence: Evidence, gap: Int) -> List<Visit> {
  claim are_settled(result, evidence)
    and all_ignore_cuts(result, evidence)
    and bring_nothing(result)
  claim every session: Size {
    times_seated(result, session)
      == Int(evidence.book.sessions.get(session) is some(timer) and timer.customer is none)
  }

  sessions = evidence.book.sessions
  lineup = Lineup(evidence, gap)
  var chainer = Chainer { lineup, runs: find_runs(lineup) }
  for at, session in sessions {
    invariant chainer.lineup == lineup
      and are_settled(chainer.visits, evidence)
      and all_ignore_cuts(chainer.visits, evidence)
      and bring_nothing(chainer.visits)

    // Each unnamed session so far is in one visit.
    invariant every other: Size {
      times_seated(chainer.visits, other) == Int(other < at and sessions[other].customer is none)
    }

    if session.customer is none { chainer.add(at) }
  }

  take chainer.visits
}

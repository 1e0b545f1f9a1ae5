// The book's sessions as they're seen when visits are guessed: what each comes to by itself, and
// which can follow which.
import ./book { Session, close_enough }
import ./clock { Minute }
import ./evidence { Evidence }
import ./settled { all_ignore_cuts, are_settled, bring_nothing }
import ./visit { Visit }

// The lists line up with the book's sessions.
pub type Lineup {
  pub readonly evidence: read Evidence,
  pub readonly gap: Int,
  pub readonly starts: List<Minute>,  // in powered time
  pub readonly ends: List<Minute>,
  pub readonly previous: List<Size?>,  // the last unnamed session before each on its seat
  pub readonly alone: List<Visit>,     // each session, settled by itself
}
  claim every at, found in @alone { found.sessions == [at] }
  claim are_settled(@alone, @evidence)
    and all_ignore_cuts(@alone, @evidence)
    and bring_nothing(@alone)

fn previous_on_seat(sessions: [Session]) -> List<Size?> {
  var previous = List<Size?>(), latest = Map<Text, Size>()
  for at, session in sessions {
    previous.push(latest.get(session.seat))
    if session.customer is none { latest[session.seat] = at }
  }

  previous
}

pub fn Lineup.new(evidence: Evidence, gap: Int) -> Lineup {
  claim result.evidence == evidence

  sessions = evidence.book.sessions
  Lineup {
    evidence,
    gap,
    starts: sessions.map(session => evidence.book.powered_time(session.span.from)),
    ends: sessions.map(session => evidence.book.powered_time(session.span.until)),
    previous: previous_on_seat(sessions),
    alone: List.filled_by(sessions.size, session => evidence.settle([session])),
  }
}

pub fn Lineup.session(self, at: Size) -> read Session { @evidence.book.sessions[at] }

// Whether someone paid to start a session, as a new customer would.
pub fn Lineup.has_opening(self, session: Size) -> Bool {
  @evidence.placing.sessions[session].has_opening
}

pub fn Lineup.needs_credit(self, session: Size) -> Bool {
  not @has_opening(session) or not @alone[session].unpaid.is_empty()
}

// The attendant may start the new timer a little before stopping the old one.
pub fn Lineup.follows_in_time(self, last: Size, next: Size) -> Bool {
  @starts[next] <= @ends[last] + @gap
    and @session(next).span.from >= @session(last).span.until - close_enough
    and @session(next).span.until > @session(last).span.until
}

// Returns the next timer on a session's seat, if it has no name and starts within the gap.
pub fn Lineup.next_on_seat(self, session: Size) -> Size? {
  for later in session + 1..@starts.size {
    if @starts[later] > @ends[session] + @gap { break }
    if @session(later).seat != @session(session).seat { continue }
    return if @session(later).customer is none { later } else { none }
  }

  none
}

// The same, if a power cut comes between them.
pub fn Lineup.restart_of(self, session: Size) -> Size? {
  next = try @next_on_seat(session)
  if @evidence.book.has_outage_between(@session(session), @session(next)) { next } else { none }
}

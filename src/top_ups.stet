// A customer who tops up just as their time runs out carries no credit over, so nothing links their
// sessions. This module shows them as one visit all the same.
import ./evidence { Evidence }
import ./settled { are_settled, bring_nothing, times_seated, total_owed, total_unpaid }
import ./visit { Visit }

// Joins a visit to the one before it if its timer was paid for, and restarts within a minute. The
// parts aren't settled again, since it may just as well be the next customer in the queue.
pub fn join_top_ups(evidence: Evidence, take visits: List<Visit>) -> List<Visit> {
  proved require are_settled(visits, evidence) and bring_nothing(visits)
  claim are_settled(result, evidence) and bring_nothing(result)
  claim every session: Size {
    times_seated(result, session) == times_seated(old visits, session)
  }

  // It changes no figure.
  claim result.sum(found => total_owed(found)) == (old visits).sum(found => total_owed(found))
  claim result.sum(found => total_unpaid(found)) == (old visits).sum(found => total_unpaid(found))

  var joined = List<Visit>(), ran_out = Map<(Text, Int), Size>()
  for i, next in take visits {
    invariant are_settled(joined, evidence) and bring_nothing(joined)
    invariant every session: Size {
      times_seated(joined, session) == times_seated((old visits)[..i], session)
    }

    invariant joined.sum(found => total_owed(found))
      == (old visits)[..i].sum(found => total_owed(found))
    invariant joined.sum(found => total_unpaid(found))
      == (old visits)[..i].sum(found => total_unpaid(found))

    first = evidence.book.sessions[next.sessions[0]]
    last = evidence.book.sessions[next.last_session()]
    earlier =
      ran_out.get((first.seat, first.span.from)) else ran_out.get((first.seat, first.span.from - 1))
    var at = joined.size
    has_opening = evidence.placing.sessions[next.sessions[0]].has_opening

    // A one-minute timer may have topped that visit up already.
    if has_opening and earlier is some(found) and joined[found].mismatch() == 0 {
      at = found
      spec before = joined[at]
      joined[at].append(next)
      proof settled.join_is_settled(joined[at], before, next, evidence.book)
    } else {
      joined.push(next)
    }

    if next.mismatch() == 0 { ran_out[(last.seat, last.span.until)] = at }
  }

  joined
}

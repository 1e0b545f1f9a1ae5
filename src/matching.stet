// Assembles all of a book's visits: the unnamed customers', the named customers', and one for each
// payment that has no session.
import ./chains { guess_visits }
import ./customers { named_visits }
import ./evidence { Evidence }
import ./settled { is_settled, times_brought, times_paid, times_seated }
import ./top_ups { join_top_ups }
import ./visit { Visit }

// Returns the visits in order of time. `gap` is the longest wait between two sessions of a visit,
// not counting power cuts.
pub fn find_visits(evidence: Evidence, gap: Int) -> List<Visit> {
  // However the guesses fall, each session, each payment and each owed line is in exactly one
  // visit.
  claim every session: Size {
    times_seated(result, session) == Int(session < evidence.book.sessions.size)
  }

  claim every payment: Size {
    times_paid(result, payment) == Int(payment < evidence.book.payments.size)
  }

  claim every line: Size {
    times_brought(result, line) == Int(line < evidence.book.owed_lines.size)
  }

  claim every found in result { is_settled(found, evidence.book) }

  // No payment moves from the session that it was placed at to another customer's visit.
  claim every found in result {
    found.sessions.is_empty() or settled.has_its_payments(found, evidence.placing)
  }

  var visits = join_top_ups(evidence, guess_visits(evidence, gap))
  visits.append(named_visits(evidence, gap))
  proof settled.payments_follow_sessions(visits, evidence)
  spec seated = visits
  for i, payment in evidence.placing.unplaced {
    invariant every found in visits { is_settled(found, evidence.book) }
    invariant every found in visits {
      found.sessions.is_empty() or settled.has_its_payments(found, evidence.placing)
    }

    invariant every session: Size {
      times_seated(visits, session) == times_seated(seated, session)
    }

    invariant every line: Size { times_brought(visits, line) == times_brought(seated, line) }
    invariant every sold: Size {
      times_paid(visits, sold)
        == times_paid(seated, sold) + evidence.placing.unplaced[..i].count_of(sold)
    }

    visits.push(evidence.settle_unplaced(payment))
  }

  visits.sort_by(found => found.start(evidence.book))
  visits
}

// Spends a visit's time on its sessions, once its payments have been read. The ledger does the
// spending, and this module turns its minutes into the visit's figures.
import ./book { Book }
import ./clock { Minute, Span }
import ./ledger { Ledger }
import ./settled { credits_of, is_fairly_sold, is_settled, left_of, lines_of }
import ./visit { Brought, Purchase, UnpaidUse, Visit, times_unpaid }

// Whether the ledger's use i is that minute of that session, and nothing paid for it.
spec fn is_unpaid(spent: Ledger, sessions: [Size], i: Int, session: Size, at: Int) -> Bool {
  spent.uses.get(i) is some(use)
    and use.at == at
    and sessions.get(use.timer) == session
    and i < spent.payers.size
    and spent.payers[i] is none
}

// Joins the unpaid minutes into stretches.
fn unpaid_uses(spent: Ledger, sessions: [Size]) -> List<UnpaidUse> {
  proved require spent.payers.size == spent.uses.size

  // They have the ledger's unpaid minutes, each on its own session, and no others.
  claim result.sum(use => use.span.until - use.span.from)
    == spent.payers.count(payer => payer is none)
  claim every session: Size, at: Minute {
    times_unpaid(result, session, at)
      == range_list(0, spent.uses.size).count(i => is_unpaid(spent, sessions, i, session, at))
  }

  var unpaid = List<UnpaidUse>()
  for i, use in spent.uses {
    if spent.payers[i] is not none { continue }
    session = sessions[use.timer]
    if edit unpaid.last() is some(last) and last.session == session and last.span.until == use.at {
      last.span.until += 1
    } else {
      unpaid.push(UnpaidUse { session, span: Span { from: use.at, until: use.at + 1 } })
    }
  }

  unpaid
}

// Gives each purchase its own share of what the ledger has left.
fn share_out(edit purchases: List<Purchase>, left: [Size]) {
  proved require left.size == credits_of(purchases).size
  claim left_of(purchases) == left and credits_of(purchases) == credits_of(old purchases)
  claim purchases.size == (old purchases).size
  claim every i, purchase in purchases {
    purchase == Purchase { ..(old purchases)[i], left: purchase.left }
      and purchase.left.size == purchase.reading.parts.size
  }

  var next_credit = 0
  for i in 0..purchases.size {
    invariant purchases.size == (old purchases).size and purchases[i..] == (old purchases)[i..]
    invariant every done, purchase in purchases[..i] {
      purchase == Purchase { ..(old purchases)[done], left: purchase.left }
        and purchase.left.size == purchase.reading.parts.size
    }

    invariant next_credit == credits_of((old purchases)[..i]).size and next_credit <= left.size
    invariant left_of(purchases[..i]) == left[..next_credit]

    end = next_credit + purchases[i].reading.parts.size
    purchases[i].left = copy left[next_credit..end]
    next_credit = end
  }
}

// Spends what was brought and bought on the sessions.
pub fn spend(
  book: Book,
  sessions: [Size],
  owed_lines: [Size],
  take purchases: List<Purchase>,
) -> Visit {
  proved require every purchase in purchases { is_fairly_sold(purchase, book) }
  claim is_settled(result, book)
  claim result.sessions == sessions and result.purchases.size == (old purchases).size
  claim lines_of(result) == owed_lines
  claim every i, purchase in result.purchases {
    purchase == Purchase { ..(old purchases)[i], left: purchase.left }
  }

  timers = sessions.map(session => book.sessions[session].span)
  bought = purchases.flat_map(purchase => purchase.reading.parts.map(part => part.credit))
  credits = owed_lines.map(line => book.owed_lines[line].credit) + bought
  spent = ledger.settle(timers, book.outages, credits)
  brought = List.filled_by(owed_lines.size, i => {
    Brought { line: owed_lines[i], credit: credits[i], left: spent.left[i] }
  })

  share_out(edit purchases, spent.left[owed_lines.size..])
  unpaid = unpaid_uses(spent, sessions)
  visit = Visit { sessions: copy sessions, brought, purchases, unpaid }

  // The visit has the ledger's figures.
  prove settled.all_credits(visit) == credits and settled.all_left(visit) == spent.left
  prove sessions.sum(session => settled.used(book, session)) == spent.uses.size

  // These go through the rules of `is_settled` in turn.
  prove settled.is_shared_out(visit.purchases)
  proof settled.owed_is_what_is_left(visit.purchases)
  prove settled.adds_up(visit, book)
  prove settled.keeps_hours(visit, book)
  prove every session: Size, at: Minute {
    times_unpaid(visit.unpaid, session, at) <= sessions.count_of(session)
  } by {
    unpaid_at_most_once(spent, sessions, session, at, spent.uses.size, sessions.size)
  }

  prove settled.has_only_real_unpaid(visit, book)
  prove settled.leaves_nothing_payable(visit)
  visit
}

// The ledger has a minute of a timer only once. This looks at its first `count` uses, of which
// those at that minute are on the first `timers` timers.
proof fn unpaid_at_most_once(
  spent: Ledger,
  sessions: [Size],
  session: Size,
  at: Int,
  count: Int,
  timers: Int,
) {
  require ledger.is_in_order(spent.uses),
    0 <= count <= spent.uses.size,
    0 <= timers <= sessions.size
  require every i in 0..count { spent.uses[i].at != at or spent.uses[i].timer < timers }
  decreases count
  claim range_list(0, count).count(i => is_unpaid(spent, sessions, i, session, at))
    <= sessions[..timers].count_of(session)

  if count > 0 {
    last = spent.uses[count - 1]
    unpaid_at_most_once(
      spent,
      sessions,
      session,
      at,
      count - 1,
      if last.at == at { last.timer } else { timers },
    )
  }
}

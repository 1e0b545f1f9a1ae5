// Finds the session that each payment was made at, from its seat and its rough time.
import ./book { Book }

// The payments that were made at one session, as positions in the book, in order of time.
// `has_opening` says that one was made as the session started, as a new customer's would be.
pub data Paid { payments: List<Size> = [], has_opening: Bool = false }

// Each payment is in one of `sessions`, which lines up with the book's, or else in `unplaced`.
pub data Placing { sessions: List<Paid>, unplaced: List<Size> }

// A session that's close enough to a payment to be the one it was made at.
type Candidate { payment: Size, session: Size, is_near_start: Bool }

// Returns the candidates for each payment.
fn find_candidates(book: Book, slack: Int) -> List<List<Candidate>> {
  starts = book.sessions.map(session => book.powered_time(session.span.from))
  ends = book.sessions.map(session => book.powered_time(session.span.until))
  var by_seat = Map<Text, List<Size>>()
  for at, session in book.sessions { by_seat.get_or_insert(session.seat, []).push(at) }

  var found = List.filled(book.payments.size, List<Candidate>())
  for payment, line in book.payments {
    on_seat = by_seat.get(line.seat) else continue
    noted = book.powered_time(line.at)
    first = on_seat.partition_point(session => ends[session] < noted - slack)
    var was_seated = false
    for session in on_seat[first..] {
      span = book.sessions[session].span
      if starts[session] > noted + slack { break }

      // A top-up just before a power cut stays with the session that was running.
      if was_seated and span.from > line.at + slack { break }
      if span.distance_to(line.at) == 0 { was_seated = true }
      is_near_start = starts[session] >= noted - slack
      found[payment].push(Candidate { payment, session, is_near_start })
    }
  }

  found
}

// First each session gets the payment that's closest to its start. The others are top-ups or late
// payments, and go to a session that has nothing yet, or else to the nearest.
pub fn place_payments(book: Book, slack: Int) -> Placing {
  candidates = find_candidates(book, slack)
  var sessions = List.filled(book.sessions.size, Paid {})
  var is_placed = List.filled(book.payments.size, false)

  var openings = candidates.flat_map(near => near.filter(each => each.is_near_start))
  openings.sort_by(each => {
    (book.sessions[each.session].span.from - book.payments[each.payment].at).abs()
  })

  for opening in openings {
    if is_placed[opening.payment] or sessions[opening.session].has_opening { continue }
    sessions[opening.session] = Paid { payments: [opening.payment], has_opening: true }
    is_placed[opening.payment] = true
  }

  var unplaced = List<Size>()
  for payment, line in book.payments {
    if is_placed[payment] { continue }
    best = candidates[payment].min_by(
      each => (
        not sessions[each.session].payments.is_empty(),
        book.sessions[each.session].span.distance_to(line.at),
      )
    )
    if best is some(chosen) {
      sessions[chosen.session].payments.push(payment)
    } else {
      unplaced.push(payment)
    }
  }

  for edit paid in sessions { paid.payments.sort() }
  Placing { sessions, unplaced }
}

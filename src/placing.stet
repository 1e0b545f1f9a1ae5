// Finds the session that each payment was made at, from its seat and its rough time.
import ./book { Book }

// The payments that were made at one session, as positions in the book, in order of time.
// `has_opening` says that one was made as the session started, as a new customer's would be.
pub data Paid { payments: List<Size> = [], has_opening: Bool = false }

// Each payment is in one of `sessions`, which lines up with the book's, or else in `unplaced`.
pub data Placing { sessions: List<Paid>, unplaced: List<Size> }

pub spec fn times_placed(sessions: [Paid], payment: Size) -> Int {
  sessions.sum(paid => paid.payments.count_of(payment))
}

// It has each of the book's payments just once, and no others.
pub spec fn Placing.is_complete(self, book: Book) -> Bool {
  @sessions.size == book.sessions.size and every payment: Size {
    times_placed(@sessions, payment) + @unplaced.count_of(payment)
      == Int(payment < book.payments.size)
  }
}

// A session that's close enough to a payment to be the one it was made at.
type Candidate { payment: Size, session: Size, is_near_start: Bool }

spec fn is_on_its_seat(book: Book, payment: Int, session: Int) -> Bool {
  0 <= payment < book.payments.size
    and 0 <= session < book.sessions.size
    and book.payments[payment].seat == book.sessions[session].seat
}

spec fn are_candidates(book: Book, found: [List<Candidate>]) -> Bool {
  every payment, near in found {
    every each in near {
      each.payment == payment and is_on_its_seat(book, payment, each.session)
    }
  }
}

// Returns the candidates for each payment.
fn find_candidates(book: Book, slack: Int) -> List<List<Candidate>> {
  claim result.size == book.payments.size
  claim are_candidates(book, result)

  starts = book.sessions.map(session => book.powered_time(session.span.from))
  ends = book.sessions.map(session => book.powered_time(session.span.until))
  var by_seat = Map<Text, List<Size>>()
  for at, session in book.sessions {
    invariant every seat, on_seat in by_seat {
      every each in on_seat {
        each < book.sessions.size and book.sessions[each].seat == seat
      }
    }

    by_seat.get_or_insert(session.seat, []).push(at)
  }

  var found = List.filled(book.payments.size, List<Candidate>())
  for payment, line in book.payments {
    invariant found.size == book.payments.size and are_candidates(book, found)

    on_seat = by_seat.get(line.seat) else continue
    noted = book.powered_time(line.at)
    first = on_seat.partition_point(session => ends[session] < noted - slack)
    near = on_seat[first..on_seat.partition_point(session => starts[session] <= noted + slack)]
    was_seated = near.any(session => book.sessions[session].span.distance_to(line.at) == 0)
    for session in near {
      // A top-up just before or after a power cut stays with the session that was running.
      if was_seated and book.sessions[session].span.distance_to(line.at) > slack { continue }
      is_near_start = starts[session] >= noted - slack
      found[payment].push(Candidate { payment, session, is_near_start })
    }
  }

  found
}

// First each session gets the payment that's closest to its start. The others are top-ups or late
// payments, and go to a session that has nothing yet, or else to the nearest.
pub fn place_payments(book: Book, slack: Int) -> Placing {
  claim result.is_complete(book)

  // Nobody's payment is put down to another seat.
  claim every session, paid in result.sessions {
    every payment in paid.payments { is_on_its_seat(book, payment, session) }
  }

  candidates = find_candidates(book, slack)
  var sessions = List.filled(book.sessions.size, Paid {})
  var is_placed = List.filled(book.payments.size, false)

  var openings = candidates.flat_map(near => near.filter(each => each.is_near_start))
  openings.sort_by(each => {
    (book.sessions[each.session].span.from - book.payments[each.payment].at).abs()
  })

  prove every each in openings { is_on_its_seat(book, each.payment, each.session) }
  for opening in openings {
    invariant sessions.size == book.sessions.size and is_placed.size == book.payments.size
    invariant every paid in sessions { paid.has_opening or paid.payments.is_empty() }
    invariant every any_payment: Size {
      times_placed(sessions, any_payment)
        == Int(any_payment < is_placed.size and is_placed[any_payment])
    }

    if is_placed[opening.payment] or sessions[opening.session].has_opening { continue }
    sessions[opening.session] = Paid { payments: [opening.payment], has_opening: true }
    is_placed[opening.payment] = true
  }

  var unplaced = List<Size>()
  for payment, line in book.payments {
    invariant sessions.size == book.sessions.size
    invariant every any_payment: Size {
      times_placed(sessions, any_payment) + unplaced.count_of(any_payment)
        == Int(any_payment < is_placed.size and (is_placed[any_payment] or any_payment < payment))
    }

    if is_placed[payment] { continue }
    best = candidates[payment].min_by(
      each => (
        not sessions[each.session].payments.is_empty(),
        book.sessions[each.session].span.distance_to(line.at),
      )
    )
    if best is some(chosen) {
      sessions[chosen.session].payments.push(payment)
    } else {
      unplaced.push(payment)
    }
  }

  spec unsorted = sessions
  for edit paid in sessions { paid.payments.sort() }
  prove every at, paid in sessions { is_permutation(paid.payments, unsorted[at].payments) }
  prove every payment: Size {
    times_placed(sessions, payment) == times_placed(unsorted, payment)
  }

  Placing { sessions, unplaced }
}

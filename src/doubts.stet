// Finds the places where the records are likely to be wrong, or where a guess about them may be.
import ./book { Book }
import ./visit { Visit }

// Payments and sessions are positions in the book.
pub type Doubt =
  | no_price(payment: Size)
  // `nearby` is a session with unpaid use at about that time, which may be the seat that was meant.
  | no_session(payment: Size, nearby: Size?)
  // The visit was chained across seats, but the time used isn't the time that was bought.
  | loose_move

fn unpaid_session_near(book: Book, visits: [Visit], payment: Size, slack: Int) -> Size? {
  noted = book.payments[payment].at
  var near = List<(Int, Size)>()
  for found in visits {
    for use in found.unpaid {
      if use.span.distance_to(noted) <= slack {
        near.push(((use.span.from - noted).abs(), use.session))
      }
    }
  }

  near.min().map(((_, session)) => session)
}

fn has_guessed_move(book: Book, found: Visit) -> Bool {
  first = book.sessions[found.sessions.first() else return false]
  first.customer is none and found.sessions.any(at => book.sessions[at].seat != first.seat)
}

// `found` is one of `visits`.
pub fn doubts_about(found: Visit, book: Book, visits: [Visit], slack: Int) -> List<Doubt> {
  var doubts = List<Doubt>()
  for purchase in found.purchases {
    payment = purchase.payment
    if purchase.reading.parts.is_empty() { doubts.push(:no_price(payment)) }
    if found.sessions.is_empty() {
      doubts.push(:no_session(payment, unpaid_session_near(book, visits, payment, slack)))
    }
  }

  if has_guessed_move(book, found) and not found.is_match() { doubts.push(:loose_move) }
  doubts
}

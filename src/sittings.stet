// Decides which of a named customer's timers have their payments read together. A sitting lasts
// until the customer is away for longer than the gap, and one that adds up is read by itself.
import ./book { Book, close_enough }
import ./clock { Span }
import ./evidence { Evidence }
import ./nights { Nights }
import ./visit { Visit }

// Returns the sessions of the sittings that, read alone, would buy hours that the customer already
// has. Those payments are for the next night.
fn paying_ahead(book: Book, side: [Size], sittings: [Visit]) -> List<Size> {
  timers = side.map(session => book.sessions[session].span)
  var found = List<Size>(), nights = Nights()
  for sitting in sittings {
    for purchase in sitting.purchases {
      terms = nights.terms(book.offers, timers, purchase.start)
      is_short = purchase.reading.parts.any(part => {
        terms[part.offer].is_next_night
          and book.offers[part.offer].minutes_for(part.cost, purchase.start, terms[part.offer])
            is some(whole)
          and whole > part.credit.minutes
      })

      if is_short { found.extend(sitting.sessions) }
      nights.add(book.offers, timers, purchase.start, terms, purchase.reading)
    }
  }

  found
}

// A package is sized by the power cuts of a whole stay, which can be several sittings if the slack
// is longer than the gap. This returns the sessions of the stays in which a cut would shorten a
// package that was read without the sittings before it.
fn staying_through_cuts(evidence: Evidence, side: [Size], gap: Int) -> List<Size> {
  book = evidence.book
  var found = List<Size>()
  for stay in book.split_at_absences(side, evidence.slack) {
    sittings = book.split_at_absences(stay, gap)
    if sittings.size == 1 { continue }
    together = evidence.settle(stay)
    is_shortened = sittings[1..].any(sitting => {
      before = Span { from: together.start(book), until: book.sessions[sitting[0]].span.from }
      book.powered_minutes(before) < before.size()
        and together.lengthens_package(evidence.settle(sitting))
    })

    if is_shortened { found.extend(stay) }
  }

  found
}

// Returns each sitting that's read by itself, and then all the others as one group. `side` is one
// side of the customer's breaks.
pub fn groups_to_read(evidence: Evidence, side: [Size], gap: Int) -> List<List<Size>> {
  claim is_permutation(result.flat_map(group => group), side)

  sittings = evidence.book.split_at_absences(side, gap)
  if sittings.size == 1 { return sittings }
  alone = sittings.map(sitting => evidence.settle(sitting))
  tied =
    Set.of(paying_ahead(evidence.book, side, alone) + staying_through_cuts(evidence, side, gap))
  var groups = List<List<Size>>(), others = List<Size>()
  for i, sitting in sittings {
    invariant is_permutation(
      groups.flat_map(group => group) + others,
      sittings[..i].flat_map(done => done),
    )

    // What the next sitting leaves unpaid may have been bought in this one.
    is_drawn_on = alone.get(i + 1) is some(next) and next.unpaid_minutes() > close_enough
    if alone[i].is_match() and not is_drawn_on and not tied.has(sitting[0]) {
      groups.push(sitting)
    } else {
      others.extend(sitting)
    }
  }

  groups.push(others)
  groups
}

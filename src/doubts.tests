import ./helpers { book_of, usual_slack, visits_in }

fn all_doubts(lines: Str) -> List<Doubt> {
  book = book_of(lines)
  visits = visits_in(book)
  visits.flat_map(found => doubts_about(found, book, visits, usual_slack))
}

test "a payment with no session points to the unpaid use that starts closest to it" {
  expect all_doubts("paid 9:00 A 20; timer 8:00-10:00 B; timer 9:05-10:05 C") == [:no_session(0, 1)]
  expect all_doubts("paid 9:00 A 20; timer 9:16-10:16 C") == [:no_session(0, none)]
}

test "a payment that fits no price" {
  expect all_doubts("paid 9:00 A 20 Promo; timer 9:00-10:00 A") == [:no_price(0)]
}

test "a seat move is doubted only if it's a guess and the time doesn't add up" {
  expect all_doubts("paid 9:00 A 20; timer 9:00-9:30 A; timer 9:31-9:45 B") == [:loose_move]
  expect all_doubts("paid 9:00 A 20; timer 9:00-9:30 A; timer 9:31-10:01 B").is_empty()
  expect all_doubts("paid 9:00 A 20; timer 9:00-9:30 A Jun; timer 9:31-9:45 B Jun").is_empty()
}

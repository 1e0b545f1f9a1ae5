// Each row is a visit and its minutes.
fn fold_pairs(rows: [(Size, Int)], limit: Int) -> Folded<(Size, Int)> {
  fold(rows, limit, row => row.0, row => row.1)
}

test "a visit's rows are judged together, in any order, and one that's at the limit is small" {
  folded = fold_pairs([(7, 3), (2, 3), (4, 6), (7, 2), (2, 3), (0, 1)], 5)
  expect folded.shown == [(2, 3), (4, 6), (2, 3)]
  expect folded.left_out == [(7, 3), (7, 2), (0, 1)]
  expect folded.small_visits.keys() == [7, 0]
}

test "nothing is small with no rows, or with a limit of 0" {
  expect fold_pairs([], 1440).small_visits.is_empty()
  expect fold_pairs([(0, 1)], 0).small_visits.is_empty()
}

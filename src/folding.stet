// Decides which of a section's rows are folded into its Small row.

// The Small row stands for the rows that are `left_out`, which are those of the `small_visits`.
pub data Folded<Row> { shown: List<Row>, left_out: List<Row>, small_visits: Set<Size> }

// Leaves out the rows of each visit whose rows add up to `limit` minutes or less.
pub fn fold<Row: Copy>(
  rows: [Row],
  limit: Int,
  visit_of: fn(Row) -> Size,
  minutes_of: fn(Row) -> Int,
) -> Folded<Row> {
  var totals = Map<Size, Int>()
  for row in rows { totals.get_or_insert(visit_of(row), 0) += minutes_of(row) }

  var small_visits = Set<Size>()
  for visit, minutes in totals {
    if minutes <= limit { small_visits.add(visit) }
  }

  Folded {
    shown: rows.filter(row => not small_visits.has(visit_of(row))),
    left_out: rows.filter(row => small_visits.has(visit_of(row))),
    small_visits,
  }
}

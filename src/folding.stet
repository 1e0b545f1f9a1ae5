// Decides which of a section's rows are folded into its Small row.

// The Small row stands for the rows that are `left_out`, which are those of the `small_visits`.
pub data Folded<Row> { shown: List<Row>, left_out: List<Row>, small_visits: Set<Size> }

// Leaves out the rows of each visit whose rows add up to `limit` minutes or less.
pub fn fold<Row: Copy>(
  rows: [Row],
  limit: Int,
  visit_of: fn(Row) -> Size,
  minutes_of: fn(Row) -> Int,
) -> Folded<Row> {
  claim every visit: Size {
    result.small_visits.has(visit)
      == (rows.any(row => visit_of(row) == visit)
        and rows.sum(row => if visit_of(row) == visit { minutes_of(row) } else { 0 }) <= limit)
  }

  claim identical(result.shown, rows.filter(row => not result.small_visits.has(visit_of(row))))
  claim identical(result.left_out, rows.filter(row => result.small_visits.has(visit_of(row))))

  // No minute is lost or counted twice, and a limit of 0 hides nothing.
  claim result.shown.sum(minutes_of) + result.left_out.sum(minutes_of) == rows.sum(minutes_of)
  claim if limit == 0 and rows.all(row => minutes_of(row) > 0) { result.small_visits.is_empty() }

  var totals = Map<Size, Int>()
  for done, row in rows {
    invariant every visit: Size {
      totals.has(visit) == rows[..done].any(each => visit_of(each) == visit)
        and (totals.get(visit) else 0)
          == rows[..done].sum(each => if visit_of(each) == visit { minutes_of(each) } else { 0 })
    }

    totals.get_or_insert(visit_of(row), 0) += minutes_of(row)
  }

  var small_visits = Set<Size>()
  for visit, minutes in totals {
    if minutes <= limit { small_visits.add(visit) }
  }

  Folded {
    shown: rows.filter(row => not small_visits.has(visit_of(row))),
    left_out: rows.filter(row => small_visits.has(visit_of(row))),
    small_visits,
  }
}

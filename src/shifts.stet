// Adds up the cash that each shift took. It doesn't depend on how payments match the sessions.
import ./book { Payment, Shift }
import ./clock { Minute, Span }
import ./prices { Money }

pub data Takings { payments: Size = 0, cash: Money = 0 }

// Returns the position of the shift that was on at `at`, or else of the nearest within `slack`
// minutes. If there's none, it returns `shifts.size`, which is the row for no shift.
pub fn row_at(shifts: [Shift], at: Minute, slack: Int) -> Size {
  claim result <= shifts.size
  claim if shifts.any(shift => shift.span.from <= at < shift.span.until) {
    result < shifts.size and shifts[result].span.from <= at < shifts[result].span.until
  }

  if shifts.find_where(shift => shift.span.has(at)) is some(on_duty) { return on_duty }
  nearest = shifts.find_min_by(shift => shift.span.distance_to(at)) else return shifts.size
  if shifts[nearest].span.distance_to(at) <= slack { nearest } else { shifts.size }
}

// Returns a row for each shift, and a last one for the payments that were outside them all.
pub fn takings(shifts: [Shift], payments: [Payment], slack: Int) -> List<Takings> {
  claim result.size == shifts.size + 1

  // Each row has its own payments and no others.
  claim every row, taken in result {
    taken.payments == payments.count(payment => row_at(shifts, payment.at, slack) == row)
      and taken.cash.units == payments.sum(payment => {
        if row_at(shifts, payment.at, slack) == row { payment.amount.units } else { 0 }
      })
  }

  // No payment is lost or counted twice.
  claim result.sum(taken => taken.payments) == payments.size
  claim result.sum(taken => taken.cash.units) == payments.sum(payment => payment.amount.units)

  var rows = List.filled(shifts.size + 1, Takings {})
  for payment in payments {
    edit taken = rows[row_at(shifts, payment.at, slack)]
    taken.payments += 1
    taken.cash += payment.amount
  }

  rows
}

// Shares out the minutes of `spans` among the same rows as `takings`.
pub fn minutes_by_row(shifts: [Shift], spans: [Span]) -> List<Int> {
  var rows = shifts.map(shift => {
    spans.sum(span => max(min(span.until, shift.span.until) - max(span.from, shift.span.from), 0))
  })

  rows.push(spans.sum(span => span.size()) - rows.sum())
  rows
}

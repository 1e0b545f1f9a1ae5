// Adds up the cash that each shift took. It doesn't depend on how payments match the sessions.
import ./book { Payment, Shift, Shifts }
import ./clock { Minute, Span, minutes_outside, shared_minutes }
import ./prices { Money }

pub data Takings { payments: Size = 0, cash: Money = 0 }

// How long before a shift's start, or after its end, a time is.
spec fn minutes_off(shift: Shift, at: Int) -> Int {
  if at < shift.span.from {
    shift.span.from - at
  } else if at > shift.span.until {
    at - shift.span.until
  } else {
    0
  }
}

// Returns the position of the shift that was on at `at`, or else of the nearest within `slack`
// minutes. If there's none, it returns `shifts.size`, which is the row for no shift.
pub fn row_at(shifts: [Shift], at: Minute, slack: Int) -> Size {
  claim result <= shifts.size
  claim if shifts.any(shift => shift.span.from <= at < shift.span.until) {
    result < shifts.size and shifts[result].span.from <= at < shifts[result].span.until
  }

  // Otherwise it's the nearest, and on a tie the earlier.
  claim if not shifts.any(shift => shift.span.from <= at < shift.span.until) {
    if result == shifts.size {
      every shift in shifts { minutes_off(shift, at) > slack }
    } else {
      minutes_off(shifts[result], at) <= slack
        and every shift in shifts[..result] {
          minutes_off(shift, at) > minutes_off(shifts[result], at)
        }
        and every shift in shifts { minutes_off(shift, at) >= minutes_off(shifts[result], at) }
    }
  }

  if shifts.find_where(shift => shift.span.has(at)) is some(on_duty) { return on_duty }
  nearest = shifts.find_min_by(shift => shift.span.distance_to(at)) else return shifts.size
  if shifts[nearest].span.distance_to(at) <= slack { nearest } else { shifts.size }
}

// Returns a row for each shift, and a last one for the payments that were outside them all.
pub fn takings(shifts: [Shift], payments: [Payment], slack: Int) -> List<Takings> {
  claim result.size == shifts.size + 1

  // Each row has its own payments and no others.
  claim every row, taken in result {
    taken.payments == payments.count(payment => row_at(shifts, payment.at, slack) == row)
      and taken.cash.units == payments.sum(payment => {
        if row_at(shifts, payment.at, slack) == row { payment.amount.units } else { 0 }
      })
  }

  // No payment is lost or counted twice.
  claim result.sum(taken => taken.payments) == payments.size
  claim result.sum(taken => taken.cash.units) == payments.sum(payment => payment.amount.units)

  var rows = List.filled(shifts.size + 1, Takings {})
  for payment in payments {
    edit taken = rows[row_at(shifts, payment.at, slack)]
    taken.payments += 1
    taken.cash += payment.amount
  }

  rows
}

// Shares out the minutes of `spans` among the same rows as `takings`.
pub fn minutes_by_row(shifts: Shifts, spans: [Span]) -> List<Int> {
  claim result.size == shifts.size + 1

  // A shift's row has the minutes that are in that shift, and the last has those that are in none.
  claim every row, shift in shifts {
    result[row]
      == spans.sum(span => span.size() - minutes_outside([shift.span], span.from, span.until))
  }

  claim result[shifts.size]
    == spans.sum(span => minutes_outside(shifts.map(shift => shift.span), span.from, span.until))

  // No minute is lost or counted twice.
  claim result.sum() == spans.sum(span => span.size())

  var rows = shifts.map(shift => {
    spans.sum(span => max(min(span.until, shift.span.until) - max(span.from, shift.span.from), 0))
  })

  spec on_duty = shifts.map(shift => shift.span)
  proof clock.neighbors_suffice(on_duty)
  prove every row, shift in shifts {
    rows[row]
      == spans.sum(span => span.size() - minutes_outside([shift.span], span.from, span.until))
  } by {
    prove every span in spans {
      span.size() - minutes_outside([shift.span], span.from, span.until)
        == shared_minutes(shift.span, span.from, span.until)
    } by {
      clock.outside_is_the_rest([shift.span], span.from, span.until)
    }
  }

  prove every span in spans {
    minutes_outside(on_duty, span.from, span.until)
      == span.size() - on_duty.sum(shift => shared_minutes(shift, span.from, span.until))
  } by {
    clock.outside_is_the_rest(on_duty, span.from, span.until)
  }

  proof sum_by_rows_or_columns(
    on_duty,
    spans,
    (shift, span) => shared_minutes(shift, span.from, span.until),
    shift => spans.sum(span => shared_minutes(shift, span.from, span.until)),
    span => span.size() - minutes_outside(on_duty, span.from, span.until),
  )

  // The shifts' rows so far have all the minutes that aren't outside them.
  prove rows.sum()
    == on_duty.sum(shift => spans.sum(span => shared_minutes(shift, span.from, span.until)))
  rows.push(spans.sum(span => span.size()) - rows.sum())
  rows
}

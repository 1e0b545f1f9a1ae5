const night = Hours { opens: 22 * 60, closes: 6 * 60 }

test "night hours run from their first minute to just before their last" {
  expect not night.has(22 * 60 - 1) and night.has(22 * 60)
  expect night.has(30 * 60 - 1) and not night.has(30 * 60)
  expect night.has(-1)
  expect night.size() == 480
}

test "waiting for hours to open or close agrees with watching the clock" (
  hours: Hours,
  start: i16,
) {
  var at = Int(start)
  while not hours.has(at) { at += 1 }
  expect hours.opens_in(start) == at - start
  while hours.has(at) { at += 1 }
  expect hours.closes_in(start) == at - start
}

test "spans that only touch don't overlap" {
  span = Span { from: 10, until: 20 }
  expect not span.overlaps(Span { from: 20, until: 30 })
  expect span.overlaps(Span { from: 19, until: 30 })
  expect [7, 10, 15, 20, 24].map(at => span.distance_to(at)) == [3, 0, 0, 0, 4]
}

test "times print as the owner types them" {
  date = time.Date.of(2027, 1, 8) else panic("that's a date")
  span = Span { from: on_date(date, 23 * 60 + 5), until: on_date(date, 25 * 60) }
  expect "{span}" == "2027-01-08 23:05-01:00"
  expect "{night}" == "22:00-06:00"
  expect date_time_text(-1) == "1969-12-31 23:59"
  expect [0, 45, 120, 125].map(minutes => length_text(minutes)) == ["0m", "45m", "2h", "2h05m"]
}

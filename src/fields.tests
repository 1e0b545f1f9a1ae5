fn day() -> time.Date { date("1970-01-01") }

test "times" {
  expect time_of_day("9:05") == 545 and time_of_day("09:05") == 545
  expect time_of_day("23:59") == 1439
  expect time_of_day(each("24:00", "9:60", "9:5", "905", ":05", "-1:05", "9:05pm", "")) fails _
}

test "a range that ends earlier than it starts runs past midnight" {
  expect span("22:00-06:00", day()) == Span { from: 1320, until: 1800 }
  expect span("22:00-24:00", day()) == Span { from: 1320, until: 1440 }
  expect span("8:00-8:00", day()).size() == 1440
  expect clear_span("0:00-24:00", day()).size() == 1440
  expect clear_span(each("8:00-8:00", "8:00", "8:00-"), day()) fails _
  expect hours("22:00-6:00") == Hours { opens: 1320, closes: 360 }
  expect hours("0:00-24:00") fails _
}

test "amounts" {
  expect amount("12.5") == 12.50 and amount("100000000") == 100_000_000
  expect amount(each("0", "-5", "1.005", "1,000", "100000000.01", "twenty")) fails _
}

test "lengths" {
  expect length("3h") == 180 and length("45m") == 45
  expect length(each("1h30m", "1h30", "90m")) == 90
  expect length(each("0h", "0m", "3", "h", "1.5h", "1hm", "999999999999999999h")) fails _
}

test "dates" {
  expect date("2027-01-08").day == 8
  expect date(each("2027-02-30", "8/1/2027", "9999-12-31")) fails _
}

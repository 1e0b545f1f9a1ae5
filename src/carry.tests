import ./helpers { book_of, visits_in }

fn carried(lines: Str, small: Int = 0) -> Text {
  book = book_of(lines)
  carry_text(book, visits_in(book), small)
}

// Also checks that the file reads back as itself.
fn expect_carried(lines: Str, expected: Str) {
  expect carried(lines) == expected
  expect carried(expected) == expected
}

test "a customer has a line for each of their hours, in the report's order" {
  expect_carried(
    "paid 22:00 #3 100 Night; timer 22:00-23:00 #3 Jun   Reyes",
    "owed 2027-01-08 23:00 #3 7h 22:00-06:00 Jun Reyes\nowed 2027-01-08 23:00 #3 1h any Jun Reyes\n",
  )
}

test "lapsed time and unpaid use aren't carried" {
  expect_carried("keep 1; owed 2027-01-06 9:00 A 1h any Jun; timer 9:00-10:00 A Jun", "")
}

test "a payment with no session is carried as a comment" {
  expect carried("paid 9:00 A 15") == "# owed 2027-01-08 09:00 A 45m any\n"
}

test "a small visit gets no comment, and its rows are judged together" {
  night = "paid 22:00 A 81 Night; timer 22:00-5:57 A"
  expect carried(night, small: 6) == ""
  expect carried(night, small: 5)
    == "# owed 2027-01-09 05:57 A 3m 22:00-06:00\n# owed 2027-01-09 05:57 A 3m any\n"
}

test "a named customer's time is carried, however little it is" {
  lines = "paid 9:00 A 20; timer 9:00-9:57 A Jun; owed 2027-01-07 9:00 B 1m any Mia"
  expect carried(lines, small: each(0, 5, 1440))
    == "owed 2027-01-07 09:00 B 1m any Mia\nowed 2027-01-08 09:57 A 3m any Jun\n"
}

test "the first and last dates, and more time than any package has, are read back" {
  expect_carried(
    "date 9999-12-30; paid 23:00 A 60 Regular; timer 23:00-1:00 A Jun",
    "owed 9999-12-31 01:00 A 1h any Jun\n",
  )

  expect_carried(
    "date 0000-01-01; paid 0:00 A 20; timer 0:00-0:30 A Jun",
    "owed 0000-01-01 00:30 A 30m any Jun\n",
  )

  most = "paid 9:00 A 100000000 Cheap"
  expect_carried(
    "hourly Cheap 0.01 8:00-24:00; {most}; {most}; timer 9:00-10:00 A Jun",
    "owed 2027-01-08 10:00 A 19999999999h 08:00-00:00 Jun\n",
  )
}

test "any name is read back as it was typed" (name: Text) {
  lines = "paid 9:00 A 20; timer 9:00-9:30 A J{name.replace("\n", "").replace(";", "")}"
  expect book_of(carried(lines)).owed_lines[0].customer == book_of(lines).sessions[0].customer
}

const night = Hours { opens: 22 * 60, closes: 6 * 60 }

fn hours(from: Int, until: Int) -> Span { Span { from: from * 60, until: until * 60 } }

test "a timer that runs through a power cut isn't charged for it" {
  ledger = settle([hours(9, 12)], [hours(10, 11)], [Credit { minutes: 180 }])
  expect ledger.unpaid() == 0 and ledger.left == [60]
}

test "two computers at once use two minutes a minute" {
  ledger = settle([hours(9, 10), hours(9, 10)], [], [Credit { minutes: 90 }])
  expect ledger.unpaid() == 30 and ledger.left == [0]
}

test "night credit doesn't pay before or after its hours" {
  ledger = settle([hours(21, 31)], [], [Credit { minutes: 600, hours: night }])
  expect ledger.unpaid() == 120 and ledger.left == [120]
}

test "night credit is spent first, so that other credit is there for the morning" {
  credits = [Credit { minutes: 60 }, Credit { minutes: 60, hours: night }]
  expect settle([hours(5, 7)], [], credits).unpaid() == 0
}

type Small = Int where 0 <= it <= 8
type Length = Int where 1 <= it <= 8

// Hall's theorem: the fewest unpaid minutes is the largest shortfall over all sets of credits,
// counting the minutes that only credits in the set can pay for.
test "no other way to spend the credit in one stretch leaves less unpaid" (
  bought: [(Small, (Small, Length)?); 4],
) {
  credits = bought.map(((minutes, window)) => Credit {
    minutes,
    hours: window.map(((opens, length)) => Hours { opens, closes: opens + length }),
  })

  var fewest = 0
  for set in 0..16 {
    var shortfall = 0
    for c in 0..4 {
      if ((set >> c) & 1) == 1 { shortfall -= bought[c].0 }
    }

    for at in 0..16 {
      var has_other_payer = false
      for c in 0..4 {
        is_open = if bought[c].1 is some((opens, n)) { opens <= at < opens + n } else { true }
        if is_open and ((set >> c) & 1) == 0 { has_other_payer = true }
      }

      if not has_other_payer { shortfall += 1 }
    }

    fewest = max(fewest, shortfall)
  }

  expect settle([Span { from: 0, until: 16 }], [], credits).unpaid() == fewest
}

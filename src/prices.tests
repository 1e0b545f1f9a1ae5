const offers: List<Offer> = [
  Offer { name: "Regular", price: 20, kind: :hourly },
  Offer { name: "Promo", price: 50, kind: :package(180) },
  Offer {
    name: "Night",
    price: 80,
    kind: :package(480),
    hours: Hours { opens: 22 * 60, closes: 6 * 60 },
  },
]

fn could_buy(on_sale: [Size], amount: Amount, hour: Int) -> List<Text> {
  readings(offers, on_sale, amount, hour * 60, [Terms {}; 3]).map(reading => {
    reading.parts.map(part => "{offers[part.offer].name} {part.credit.minutes}").join(" + ")
  })
}

test "an hourly rate sells whole minutes, rounded down" {
  expect could_buy([0, 1], 5, 9) == ["Regular 15"]
  expect could_buy([0, 1], 5.30, 9) == ["Regular 15"]
  expect could_buy([0, 1], 0.30, 9).is_empty()
}

test "a package is sold whole, and the rest goes on another offer" {
  expect could_buy([0, 1], 50, 9) == ["Regular 150", "Promo 180"]
  expect could_buy([0, 1], 100, 9) == ["Regular 300", "Promo 360"]
  expect could_buy([0, 1], 70, 9) == ["Regular 210", "Promo 180 + Regular 60"]
  expect could_buy([1, 2], 130, 19) == ["Night 480 + Promo 180"]
  expect could_buy([1], 70, 9).is_empty()
}

test "a night package gives no more than the rest of the night" {
  expect could_buy([2], 80, 21) == ["Night 480"]
  expect could_buy([2], 80, 22) == ["Night 480"]
  expect could_buy([2], 80, 25) == ["Night 300"]
  expect could_buy([0, 2], 160, 22) == ["Regular 480", "Night 480 + Regular 240"]
}

test "two packages in either order are one reading" {
  pair: List<Offer> = [
    Offer { name: "A", price: 50, kind: :package(180) },
    Offer { name: "B", price: 60, kind: :package(240) },
  ]

  expect readings(pair, [0, 1], 110, 0, [Terms {}; 2]).size == 1
}

test "no reading gives more time than the prices allow" (amount: Amount, start: i16) {
  for reading in readings(offers, [0, 1, 2], amount, start, [Terms {}; 3]) {
    for part in reading.parts {
      length = [60, 180, 480][part.offer]
      expect 0 < part.credit.minutes
      expect part.credit.minutes * offers[part.offer].price.units <= part.cost.units * length
    }
  }
}

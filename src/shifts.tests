const shifts: List<Shift> = [
  Shift { span: Span { from: 100, until: 200 }, attendant: "Ana" },
  Shift { span: Span { from: 200, until: 300 }, attendant: "Ben" },
  Shift { span: Span { from: 320, until: 400 }, attendant: "Cy" },
]

test "a payment at the handover belongs to the shift that's starting" {
  expect row_at(shifts, 199, 15) == 0 and row_at(shifts, 200, 15) == 1
}

test "a rough time just outside the shifts goes to the nearest, or on a tie the earlier" {
  expect [84, 85, 310, 311, 415, 416].map(at => row_at(shifts, at, 15)) == [3, 0, 1, 2, 2, 3]
}

test "with no shifts, every payment is in the last row" {
  payments = [Payment { at: 5, seat: "A", amount: 20 }, Payment { at: 5, seat: "A", amount: 20 }]
  expect takings([], payments, 15) == [Takings { payments: 2, cash: 40 }]
}

test "use that crosses a handover is split there" {
  expect minutes_by_row(shifts, [Span { from: 190, until: 325 }]) == [10, 100, 5, 20]
}

fn night(paid: Payment, pints: Pints) -> Receipt {
  Booking { room: :heron, guest: 0, paid }.settle(pints)
}

test "a damp room earns half back, and a soaked one all" {
  expect [0, 1, 5, 6, 900].map(pints => night(13, pints).refund) == [0, 7, 7, 13, 13]
  expect night(1, 1).refund == 1
}

test "one soaked suite undoes a houseful of dry guests" {
  dry = List.filled(7, night(10, 0))
  expect reputation_after(40, dry) == 43
  expect reputation_after(40, dry + [night(24, 12)]) == 35
}

test "an empty inn earns no reputation, and reputation stays within its bounds" {
  expect reputation_after(40, []) == 40
  expect reputation_after(100, [night(10, 0)]) == 100
  expect reputation_after(2, [night(24, 12)]) == 0
}

expect travelers(40, :spring) == 8
expect travelers(0, :winter) == 2

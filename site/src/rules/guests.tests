fn night(paid: Payment, pints: Pints) -> Receipt {
  Booking { room: :heron, guest: 0, paid }.settle(pints)
}

test "a damp room earns £2 a pint back, and a soaked one all" {
  expect [0, 1, 3, 5, 6, 900].map(pints => night(13, pints).refund) == [0, 2, 6, 10, 13, 13]
}

test "a damp guest in a cheap room gets back no more than they paid" {
  expect [1, 2, 3, 4, 5, 6].map(pints => night(5, pints).refund) == [2, 4, 5, 5, 5, 5]
  expect night(1, 1).refund == 1
}

test "a drip in the suite costs less reputation than five pints, since it's refunded less" {
  expect [1, 5, 6].map(pints => reputation_after(40, [night(24, pints)])) == [39, 36, 32]
}

test "one soaked suite undoes a houseful of dry guests" {
  dry = List.filled(7, night(10, 0))
  expect reputation_after(40, dry) == 43
  expect reputation_after(40, dry + [night(24, 12)]) == 35
}

test "an empty inn earns no reputation, and reputation stays within its bounds" {
  expect reputation_after(40, []) == 40
  expect reputation_after(100, [night(10, 0)]) == 100
  expect reputation_after(2, [night(24, 12)]) == 0
}

expect travelers(40, :spring) == 8
expect travelers(0, :winter) == 2

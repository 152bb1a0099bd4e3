test "the inn comes with twelve bedrooms and four leaks" {
  expect (inherit(1).rooms().size, inherit(1).roof.leaks().size) == (12, 4)
}

test "a guest who finds a room shut takes the next best" {
  inn = Inn { ..inherit(1), reputation: 0, shut: [:heron], furnished: [:swan] }
  expect inn.bookings().map(it => (it.room, it.paid)) == [(:suite, 24), (:swan, 17), (:otter, 10)]
}

test "both rooms under a timber that has rotted through are unsafe" {
  inn = Inn { ..inherit(1), woodwork: Woodwork([(:west_scissor, 100), (:west_knee, 99)]) }
  expect inn.rooms().filter(room => inn.is_unsafe(room)) == [:suite, :trout]
}

test "a west heel that has rotted through closes Otter and Newt" {
  inn = Inn { ..inherit(1), woodwork: Woodwork([(:west_heel, 100)]) }
  expect inn.rooms().filter(room => inn.is_unsafe(room)) == [:otter, :newt]
}

test "a wing's rooms are unsafe when one of its own timbers has rotted through" {
  inn = Inn {
    ..inherit(1),
    parts: [:house, :east_wing],
    woodwork: Woodwork([(:east_wing_knee, 100)]),
  }

  expect inn.rooms().filter(room => inn.is_unsafe(room)) == [:alder, :rush]
}

test "the game ends after forty seasons, or when the overdraft is passed" {
  expect Inn { ..inherit(1), cash: -100, turn: 39 }.ending() is none
  expect Inn { ..inherit(1), cash: -100, turn: 40 }.ending() == :survived
  expect Inn { ..inherit(1), cash: -101, turn: 40 }.ending() == :ruined
}

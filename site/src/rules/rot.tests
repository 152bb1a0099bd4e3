expect [0, 30, 60, 100].map(rot => price_to_replace(rot)) == [10, 20, 40, 80]

test "a timber rots by half of the pints that it holds" {
  var water = Water()
  for _ in 0..7 { _ = water.let_in(5, frame.route_from(:west_5, []), []) }
  later = Woodwork([]).after_season(water)
  expect Timber.all.filter(timber => later.rot_in(timber) > 0) == [:west_5, :west_knee]
  expect later.rot_in(:west_knee) == 4
}

test "in dry wood, rot only grows once it has taken root" {
  later = Woodwork([(:prop, 29), (:west_knee, 30)]).after_season(Water())
  expect (later.rot_in(:prop), later.rot_in(:west_knee)) == (29, 31)
}

test "a sagging timber rots those that it's pegged to, but not those that it crosses" {
  later = Woodwork([(:west_scissor, 60)]).after_season(Water())
  expect Timber.all.filter(timber => later.rot_in(timber) == 2) == [:west_1, :west_2, :east_heel]
}

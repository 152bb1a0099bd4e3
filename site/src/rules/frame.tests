test "water from the west of the ridge crosses the loft and drips on the east" {
  route = route_from(:west_1, [])
  expect route.timbers == [:west_1, :west_scissor, :east_heel]
  expect route.outlet == :drip(10)
}

test "water stays on the rafters until it meets a steeper timber" {
  expect route_from(:east_2, []).timbers == [:east_2, :east_3, :east_strut]
}

test "the lowest rafter leads to the gutter, unless it sags" {
  expect route_from(:west_6, []).outlet == :gutter
  expect route_from(:west_6, [:west_6]).outlet == :drip(2)
}

test "a sagging timber drops its water early" {
  route = route_from(:west_1, [:west_scissor, :east_heel])
  expect route.timbers == [:west_1, :west_scissor]
  expect route.outlet == :drip(8)
}

test "every fork has one way that is plainly the steepest" {
  timber = Timber.all[each(0..Timber.all.size)]
  taken = timber.next() else return
  for other in Timber.all {
    if other.top != timber.foot or other == taken { continue }
    expect F64(taken.fall()) / F64(taken.reach()) > 1.3 * F64(other.fall()) / F64(other.reach())
  }
}

test "every route ends, in the part of the inn where it began" (
  start: Timber,
  sagging: List<Timber>,
) {
  if route_from(start, sagging).outlet is :drip(spot) { expect part_at(spot) == start.part }
}

test "the gutters are at the four eaves, and nowhere else" {
  feet = Timber.all.filter(timber => timber.outlet(false) == :gutter).map(timber => timber.foot.x)
  expect feet.sorted() == [0, 140, 980, 1120]
}

test "a sagging timber drips on the spot under its middle, or the downhill one of two" {
  for timber in Timber.all {
    middle = (Int(timber.top.x) + timber.foot.x) / 2
    under = List.filled_by(spot_count, it => it).filter(it => 70 * it <= middle <= 70 * it + 70)
    downhill = under.min_by(it => (70 * it + 35 - timber.foot.x).abs())
    expect timber.outlet(true) is some(:drip(spot)) and downhill == spot
  }
}

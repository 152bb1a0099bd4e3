// This runs along three timbers, and drips on spot 8, over the Royal Suite and the Trout room.
fn over_the_suite() -> Route { frame.route_from(:west_2, []) }

test "water that isn't caught soaks the timbers, then each room in turn, and then drains" {
  var water = Water()
  expect water.let_in(30, over_the_suite(), []) == 27
  expect water.in_timber(:upper_mast) == 1
  expect Room.all.filter(room => water.in_room(room) > 0) == [:suite, :trout]
  expect (water.caught(), water.soaked(), water.drained) == (0, 27, 3)
}

test "a bucket keeps the room dry until it's full" {
  var water = Water()
  _ = water.let_in(19, over_the_suite(), [8])
  expect (water.in_bucket(8), water.in_room(:suite)) == (16, 0)
  _ = water.let_in(4, over_the_suite(), [8])
  expect (water.in_bucket(8), water.in_room(:suite)) == (16, 1)
}

test "a bucket on the next spot catches nothing" {
  var water = Water()
  _ = water.let_in(10, over_the_suite(), [9])
  expect (water.caught(), water.in_room(:suite)) == (0, 7)
}

test "a small leak is lost in the timbers until they're sodden" {
  var water = Water()
  for _ in 0..8 { expect water.let_in(3, over_the_suite(), []) == 0 }
  expect water.let_in(3, over_the_suite(), []) == 3
}

test "the gutter drains what reaches it" {
  var water = Water()
  _ = water.let_in(10, frame.route_from(:west_6, []), [2])
  expect (water.caught(), water.soaked(), water.drained) == (0, 1, 9)
}

test "rooms dry at once, timbers slowly, and buckets not at all" {
  var water = Water()
  for _ in 0..3 { _ = water.let_in(10, over_the_suite(), [8]) }
  water.dry(2)
  expect (water.in_bucket(8), water.soaked(), water.dried) == (16, 3, 11)
}

test "two bedrooms lie under every spot" (spot: Spot) {
  [upper, lower] = rooms.under(spot) else panic("there should be two")
  expect Int(lower.storey) == Int(upper.storey) + 1
}

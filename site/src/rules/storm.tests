import ./roof { Slate }

fn broken(slates: [Slate]) -> List<Stream> {
  streams_of(slates.map(slate => Leak { hole: slate, entry: slate, size: 2 }), [])
}

// In this rain a broken slate lets in 10 pints an hour, of which its three timbers take 3.
const downpour: List<u8> = List.filled(8, u8(5))

test "with no porter a bucket overflows, and is still full in the morning" {
  var water = Water()
  storm = blow(edit water, broken([:west_2]), downpour, [8], 0)
  expect (water.entered, storm.streams[0].outflow) == (80, 56)
  expect storm.hours.map(hour => hour.water.in_bucket(8)) == [7, 14, 16, 16, 16, 16, 16, 16]
  expect (water.in_bucket(8), water.in_room(:suite)) == (16, 12)
}

test "one porter keeps up with two buckets by taking them in turn" {
  var water = Water()
  storm = blow(edit water, broken([:west_1, :west_2]), downpour, [10, 3, 8], 1)
  expect storm.hours.flat_map(hour => hour.emptied) == [8, 10, 8, 10, 8, 10, 8, 10]
  expect (water.caught(), water.in_bucket(8), water.in_bucket(10)) == (112, 0, 0)
}

test "a third bucket is too many for one porter, but not for two" {
  porters = each(1, 2)
  var water = Water()
  _ = blow(edit water, broken([:west_1, :west_2, :east_1]), downpour, [5, 8, 10], porters)
  expect (water.caught() == 168) == (porters == 2)
}

test "a porter goes first to a bucket that was left part full" {
  var water = Water()
  _ = water.let_in(13, frame.route_from(:west_1, []), [10])
  storm = blow(edit water, broken([:west_1, :west_2]), [1, 1], [8, 10], 1)
  expect storm.hours.flat_map(hour => hour.emptied) == [10, 8]
}

test "a porter goes most often to the worst leak" {
  leaks = [
    Leak { hole: :west_1, entry: :west_1, size: 3 },
    Leak { hole: :west_2, entry: :west_2, size: 1 },
  ]
  var water = Water()
  storm = blow(edit water, streams_of(leaks, []), downpour, [8, 10], 1)
  expect storm.hours.flat_map(hour => hour.emptied) == [10, 10, 8, 10, 10, 8, 10, 10]
}

test "a porter doesn't leave the only drip to empty buckets that nothing is dripping in" {
  var water = Water()
  buckets: List<Spot> = [3, 5, 8, 10]

  // These three leaks have since been mended, but their buckets were left full.
  for mended in broken([:west_1, :west_5, :east_1]) { _ = water.let_in(19, mended.route, buckets) }
  water.dry(8)

  _ = blow(edit water, broken([:west_2]), downpour, buckets, 1)
  expect water.in_room(:suite) == 0
  expect buckets.all(spot => water.in_bucket(spot) == 0)
}

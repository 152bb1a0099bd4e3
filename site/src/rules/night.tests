import ./roof { Wear }
import ./rot { Rot, Woodwork }
import ./samples { steady }
import ./weather { Side }

test "the books add up for a night that's worked out by hand" {
  // Three broken slates each let in 8 pints an hour, and a cracked one lets in 4.
  night = pass(inn.inherit(1), steady())
  expect night.after.water.entered == 84
  expect night.receipts.map(it => (it.booking.room, it.pints, it.refund)) == [
    (:suite, 0, 0), (:heron, 0, 0), (:swan, 12, 13), (:otter, 12, 10), (:teal, 0, 0),
    (:coot, 12, 8), (:trout, 0, 0), (:pike, 0, 0),
  ]
  expect night.accounts == Accounts { rent: 92, refunds: 31, wages: 0, upkeep: 40 }
  expect night.after.cash == 101
}

test "a careless patch at the ridge soaks the Royal Suite, and ruins its furniture" {
  var patched = Inn { ..inn.inherit(1), furnished: [:suite, :heron] }
  patched.roof.patch(each(Slate.west_1, Slate.east_1))
  night = pass(patched, steady())
  expect night.receipts[0].refund == 28
  expect night.after.furnished == [:heron]
}

test "a wing's roof wears out too, and leaks on the wing's own guests" {
  winged = Inn {
    seed: 1,
    roof: Roof([(:west_wing_1, 59), (:east_wing_2, 80)]),
    woodwork: Woodwork([(:east_wing_2, 60)]),
    parts: [:house, :west_wing, :east_wing],
    furnished: [:willow, :iris],
  }

  // Each hour, two timbers take 2 of the crack's 4 pints, and the sagging rafter 1 of the
  // break's 8.
  refunded = pass(winged, steady()).receipts.filter(it => it.refund > 0)
  expect refunded.map(it => (it.booking.room, it.pints, it.refund))
    == [(:willow, 6, 16), (:alder, 12, 12), (:rush, 9, 11)]
  expect pass(winged, steady()).after.furnished == [:iris]
}

test "nobody is refunded for the last season's water" {
  wet = pass(inn.inherit(1), steady()).after
  expect pass(Inn { ..wet, roof: Roof([]) }, steady()).accounts.refunds == 0
}

test "a room that's wet early in the night is refunded, though the rain then stops" {
  night = pass(inn.inherit(1), Weather { ..steady(), hourly: [2, 0, 0, 0, 0, 0, 0, 0] })
  refunded = night.receipts.filter(it => it.refund > 0)
  expect refunded.map(it => (it.booking.room, it.pints, it.refund))
    == [(:swan, 1, 2), (:otter, 1, 2), (:coot, 2, 4)]
}

test "a room that was soaked last season is dry under the same drip, once a bucket catches that" {
  soaked = pass(inn.inherit(1), steady()).after
  night = pass(Inn { ..soaked, buckets: [5], porters: 1 }, steady())
  expect soaked.water.in_room(:otter) == 12
  expect night.receipts.first_where(it => it.booking.room == :otter)?.refund == 0
}

test "a gale cracks worn slates on its own side, before the rain comes" {
  cracked = pass(inn.inherit(1), steady(gale: :east)).storm.streams.map(it => it.leak.hole)
  expect cracked == [:west_1, :west_5, :east_1, :east_4, :east_6]
  expect pass(inn.inherit(1), steady(gale: :west)).storm.streams.size == 4
}

test "a rotten rafter wears out its slates" {
  rotting = Inn { seed: 1, roof: Roof([]), woodwork: Woodwork([(:west_1, 75)]) }
  roof = pass(rotting, steady()).roof
  expect (roof.wear_of(:west_1), roof.wear_of(:west_2), roof.wear_of(:west_wing_1)) == (4, 1, 0)
}

test "a room only gets wet under a drip, and all the rain that gets in is counted" (
  seed: Int,
  worn: List<(Slate, Wear)>,
  rotting: List<(Timber, Rot)>,
  buckets: Set<Spot>,
  has_porter: Bool,
) {
  var before = Inn {
    seed,
    roof: Roof(worn),
    woodwork: Woodwork(rotting),
    porters: if has_porter { 1 } else { 0 },
  }

  for spot in buckets { before.buckets.push(spot) }
  night = pass(before, before.weather())
  streams = night.storm.streams
  for room in night.wet_rooms() {
    expect streams.any(it => it.route.outlet is :drip(spot) and spot / 2 == room.bay)
  }

  rain = night.weather.hourly.sum(it => Int(it))
  expect night.after.water.entered == rain * streams.sum(it => Int(it.leak.size))
}

test "the wind's wear is kept for next season, and a wing that isn't built takes none" (seed: Int) {
  night = pass(samples.inn_from(seed), steady(gale: each(Side.west, Side.east)))
  for slate in Slate.all {
    expect night.after.roof.wear_of(slate) == night.roof.wear_of(slate)
    expect night.after.roof.patch_left(slate) == max(0, night.before.roof.patch_left(slate) - 1)
    expect (night.roof.wear_of(slate) > 0) == night.before.parts.has(slate.rafter.part)
  }
}

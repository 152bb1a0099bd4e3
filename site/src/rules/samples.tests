// Weather that's easy to work out by hand, and inns in every state of repair, which a few seasons
// of play would seldom reach.
import random
import ./frame { Part, Spot }
import ./inn { Inn }
import ./roof { Roof }
import ./rot { Rot, Woodwork }
import ./weather { Side, Weather }

pub fn steady(gale: Side? = none) -> Weather { Weather { rain: :steady, gale, hourly: [4, 4, 4] } }

// It's surveyed, and may have wings, holes, patches, sags, damp timbers and part-full buckets.
pub fn inn_from(seed: Int) -> Inn {
  var rng = random.new(seed)
  var sample = Inn { seed, roof: Roof([]), woodwork: Woodwork([]) }
  sample.turn = rng.below(40)
  sample.reputation = rng.below(101)
  sample.porters = rng.below(inn.most_porters + 1)
  for wing in [Part.west_wing, :east_wing] {
    if rng.chance(0.5) { sample.parts.push(wing) }
  }

  worst_wear = 55 + rng.below(46)
  for slate in sample.slates() {
    sample.roof.batter(slate, u8(rng.below(worst_wear + 1)))
    if sample.roof.condition(slate).hole > 0 and rng.chance(0.3) { sample.roof.patch(slate) }
  }

  worst_rot = 55 + rng.below(46)
  sample.woodwork = Woodwork(sample.timbers().map(it => (it, Rot(rng.below(worst_rot + 1)))))
  sample.shut = sample.rooms().filter(_ => rng.chance(0.1))
  sample.furnished = sample.rooms().filter(_ => rng.chance(0.3))
  for spot in 0..frame.spot_count {
    if sample.parts.has(frame.part_at(spot)) and rng.chance(0.8) { sample.buckets.push(spot) }
  }

  // This is what earlier nights have left behind.
  for slate in sample.slates() {
    route = frame.route_from(slate.rafter, sample.woodwork.all_sagging())
    for _ in 0..rng.below(6) { _ = sample.water.let_in(rng.below(8), route, sample.buckets) }
  }

  sample
}

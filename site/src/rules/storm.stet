// One night of rain, an hour at a time, with the porters running between the buckets.
import ./frame { Route, Spot, Timber }
import ./roof { Leak }
import ./rooms { Room }
import ./water { Water }

// A leak and its route. `outflow` is how much has reached the end of that.
pub data Stream { leak: Leak, route: Route, outflow: Int = 0 }

pub fn streams_of(leaks: [Leak], sagging: [Timber]) -> List<Stream> {
  claim result.map(stream => stream.leak) == leaks
  claim every stream in result { stream.route.is_way_from(stream.leak.entry.rafter, sagging) }

  leaks.map(leak => Stream { leak, route: frame.route_from(leak.entry.rafter, sagging) })
}

// The water at the end of an hour, and the buckets that the porters then emptied.
pub data Hour { water: Water, streams: List<Stream>, emptied: List<Spot> }

pub data Storm { streams: List<Stream>, hours: List<Hour> }

pub spec fn Storm.wets(self, room: Room) -> Bool {
  any hour in @hours { hour.water.in_room(room) > 0 }
}

pub spec fn Storm.rounds(self) -> [List<Spot>] { @hours.map(hour => hour.emptied) }

pub spec fn runs_along(streams: [Stream], timber: Timber) -> Bool {
  any stream in streams { stream.route.timbers.has(timber) }
}

spec fn drips_on(streams: [Stream], spot: Spot) -> Bool {
  any stream in streams { stream.route.outlet == :drip(spot) }
}

pub spec fn drips_over(streams: [Stream], room: Room) -> Bool {
  any stream in streams { stream.route.outlet is :drip(spot) and room.is_under(spot) }
}

// Whether these are the same leaks on the same routes, however much has flowed.
pub spec fn have_same_courses(a: [Stream], b: [Stream]) -> Bool {
  a.size == b.size and every i in 0..a.size { a[i].leak == b[i].leak and a[i].route == b[i].route }
}

// What a spell of rain may do, whether that's an hour or a whole night.
spec fn is_after_rain(water: Water, earlier: Water, streams: [Stream]) -> Bool {
  // It wets only the timbers on its routes, and the rooms under their drips.
  keeps_to_routes = every timber: Timber {
    runs_along(streams, timber) or water.in_timber(timber) == earlier.in_timber(timber)
  }

  keeps_to_drips = every room: Room {
    drips_over(streams, room) or water.in_room(room) == earlier.in_room(room)
  }

  // No room dries, or gains more than has got in.
  only_rises = every room: Room {
    0 <= water.in_room(room) - earlier.in_room(room) <= water.entered - earlier.entered
  }

  keeps_to_routes and keeps_to_drips and only_rises and water.carries_on_from(earlier)
}

spec fn total_size(streams: [Stream]) -> Int { streams.sum(stream => Int(stream.leak.size)) }

pub fn blow(
  edit water: Water,
  take streams: List<Stream>,
  hourly: [u8],
  buckets: [Spot],
  porters: Size,
) -> Storm {
  // No room begins the night with water from the last one.
  proved require every room: Room { water.in_room(room) == 0 }

  claim have_same_courses(result.streams, old streams)
  claim every hour in result.hours { have_same_courses(hour.streams, old streams) }
  claim is_after_rain(water, old water, old streams)

  // The account grows by just the rain that gets in.
  claim water.entered == old water.entered + hourly.sum(it => Int(it)) * total_size(old streams)

  // No room is aired in the night, so it's wet at dawn exactly if it was wet at any time.
  claim never uses Water.dry
  claim result.hours.size == hourly.size
  claim every room: Room { (water.in_room(room) > 0) == result.wets(room) }

  // The rooms end as the model says, and the porters' rounds don't depend on how hard it rains.
  claim water.levels().rooms
    == (old water.levels()).after_hours(old streams, hourly, buckets, result.rounds()).rooms
  claim result.rounds() == plan_rounds(old water, old streams, buckets, porters, hourly.size)

  // Only a porter empties a bucket.
  claim if porters == 0 {
    every spot: Spot { water.in_bucket(spot) >= old water.in_bucket(spot) }
  }

  rounds = plan_rounds(water, streams, buckets, porters, hourly.size)
  var hours = List<Hour>()
  for hour, rain in hourly {
    // The claims above hold of the night so far. The prover can guess some of these, but slowly.
    invariant have_same_courses(streams, old streams)
    invariant every past in hours { have_same_courses(past.streams, old streams) }
    invariant is_after_rain(water, old water, old streams)
    invariant water.entered
      == old water.entered + hourly[..hour].sum(it => Int(it)) * total_size(old streams)
    invariant every room: Room {
      (water.in_room(room) > 0) == any past in hours { past.water.in_room(room) > 0 }
    }

    invariant water.levels()
      == (old water.levels()).after_hours(old streams, hourly[..hour], buckets, rounds)
    invariant hours.map(past => past.emptied) == rounds[..hour]
    invariant if porters == 0 {
      every spot: Spot { water.in_bucket(spot) >= old water.in_bucket(spot) }
    }

    rain_for_an_hour(edit water, edit streams, rain, buckets, proof_only(old streams))
    emptied = rounds[hour]
    hours.push(Hour { water, streams, emptied })
    empty_each(edit water, emptied)
  }

  // Once the rain has stopped, one porter has time for them all.
  if porters > 0 { empty_each(edit water, buckets) }
  Storm { streams, hours }
}

// `courses` is the streams as they were at dusk, before anything had flowed.
fn rain_for_an_hour(
  edit water: Water,
  edit streams: List<Stream>,
  rain: u8,
  buckets: [Spot],
  courses: ProofOnly<List<Stream>>,
) {
  proved require have_same_courses(streams, courses)

  claim have_same_courses(streams, courses)
  claim is_after_rain(water, old water, courses)
  claim water.entered == old water.entered + Int(rain) * total_size(courses)
  claim water.levels() == (old water.levels()).after_leaks(courses, rain, buckets)
  claim every spot: Spot { water.in_bucket(spot) >= old water.in_bucket(spot) }

  for done, edit stream in streams {
    invariant have_same_courses(streams, courses)
    invariant is_after_rain(water, old water, courses)
    invariant water.entered == old water.entered + Int(rain) * total_size(courses[..done])
    invariant water.levels() == (old water.levels()).after_leaks(courses[..done], rain, buckets)

    stream.outflow += water.let_in(Int(rain) * stream.leak.size, stream.route, buckets)
  }
}

fn empty_each(edit water: Water, spots: [Spot]) {
  claim water.levels() == (old water.levels()).after_emptying(spots)
  claim water.entered == old water.entered and water.carries_on_from(old water)
  claim every timber: Timber { water.in_timber(timber) == old water.in_timber(timber) }
  claim every room: Room { water.in_room(room) == old water.in_room(room) }

  for done, spot in spots {
    invariant water.levels() == (old water.levels()).after_emptying(spots[..done])

    water.empty_bucket(spot)
  }
}

// Each porter can empty one bucket in an hour. They go by how large its leaks are and how long it
// has waited, and not by how hard it rains. Otherwise lighter rain could change their rounds, and
// wet a room that the survey's worst case had left dry.
pub fn plan_rounds(
  water: Water,
  streams: [Stream],
  buckets: [Spot],
  porters: Size,
  hours: Size,
) -> List<List<Spot>> {
  claim result.size == hours

  // No porter spends an hour on a spot that has no bucket, or no drip.
  spec in_use = buckets.filter(spot => drips_on(streams, spot))
  claim every round in result {
    every spot in round { in_use.has(spot) }
  }

  // Each bucket takes a porter, and none rests while there's one for him.
  claim every round in result { round.size == min(porters, in_use.size) }

  // A bucket that nothing drips in can't overflow, so it can wait until the rain has stopped.
  filling = buckets.filter(spot => streams.any(stream => stream.route.outlet == :drip(spot)))
  var urgency = List.filled_by(frame.spot_count, spot => Int(water.in_bucket(spot)))
  var rounds = List<List<Spot>>()
  for _ in 0..hours {
    for stream in streams {
      if stream.route.outlet is :drip(spot) { urgency[spot] += stream.leak.size }
    }

    var round = filling.sorted_by(spot => (-urgency[spot], spot))
    round.truncate(porters)
    for spot in round { urgency[spot] = 0 }
    rounds.push(round)
  }

  rounds
}

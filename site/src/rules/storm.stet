// One night of rain, an hour at a time, with the porters running between the buckets.
import ./frame { Route, Spot, Timber }
import ./roof { Leak }
import ./rooms { Room }
import ./water { Water }

// A leak and its route. `outflow` is how much has reached the end of that.
pub data Stream { leak: Leak, route: Route, outflow: Int = 0 }

pub fn streams_of(leaks: [Leak], sagging: [Timber]) -> List<Stream> {
  claim result.map(stream => stream.leak) == leaks
  claim every stream in result { stream.route.is_way_from(stream.leak.entry.rafter, sagging) }

  leaks.map(leak => Stream { leak, route: frame.route_from(leak.entry.rafter, sagging) })
}

// The water at the end of an hour, and the buckets that the porters then emptied.
pub data Hour { water: Water, streams: List<Stream>, emptied: List<Spot> }

pub data Storm { streams: List<Stream>, hours: List<Hour> }

pub spec fn Storm.wets(self, room: Room) -> Bool {
  any hour in @hours { hour.water.in_room(room) > 0 }
}

pub spec fn runs_along(streams: [Stream], timber: Timber) -> Bool {
  any stream in streams { stream.route.timbers.has(timber) }
}

pub spec fn drips_over(streams: [Stream], room: Room) -> Bool {
  any stream in streams { stream.route.outlet is :drip(spot) and room.is_under(spot) }
}

// Whether these are the same leaks on the same routes, however much has flowed.
pub spec fn have_same_courses(a: [Stream], b: [Stream]) -> Bool {
  a.size == b.size and every i in 0..a.size { a[i].leak == b[i].leak and a[i].route == b[i].route }
}

pub spec fn rooms_at_dawn(
  dusk: Water,
  streams: [Stream],
  hourly: [u8],
  buckets: [Spot],
  porters: Size,
) -> [Int] {
  rounds = plan_rounds(dusk, streams, buckets, porters, hourly.size)
  dusk.levels().after_hours(streams, hourly, buckets, rounds).rooms
}

pub fn blow(
  edit water: Water,
  take streams: List<Stream>,
  hourly: [u8],
  buckets: [Spot],
  porters: Size,
) -> Storm {
  // No room begins the night with water from the last one.
  proved require every room: Room { water.in_room(room) == 0 }

  claim have_same_courses(result.streams, old streams)
  claim every hour in result.hours { have_same_courses(hour.streams, old streams) }

  // The account grows by just the rain that gets in, and nothing is taken off it.
  claim water.entered
    == old water.entered
      + hourly.sum(rain => Int(rain)) * (old streams).sum(it => Int(it.leak.size))
  claim water.carries_on_from(old water)

  // All night, water wets only the timbers on its routes, and the rooms under their drips.
  claim every timber: Timber {
    runs_along(old streams, timber) or water.in_timber(timber) == old water.in_timber(timber)
  }

  claim every room: Room {
    drips_over(old streams, room) or water.in_room(room) == old water.in_room(room)
  }

  // No room holds more than has got in tonight.
  claim every room: Room { water.in_room(room) <= water.entered - old water.entered }

  // No room dries in the night, so it's wet at dawn exactly if it was wet at any time.
  claim never uses Water.dry
  claim result.hours.size == hourly.size
  claim every room: Room { (water.in_room(room) > 0) == result.wets(room) }

  // The rooms end as the model says, and the porters' rounds don't depend on how hard it rains.
  claim water.levels().rooms == rooms_at_dawn(old water, old streams, hourly, buckets, porters)

  rounds = plan_rounds(water, streams, buckets, porters, hourly.size)
  var hours = List<Hour>()
  spec sizes = streams.map(it => Int(it.leak.size))
  for hour, rain in hourly {
    invariant have_same_courses(streams, old streams)
    invariant water.entered == old water.entered + hourly[..hour].sum(it => Int(it)) * sizes.sum()
    invariant water.levels()
      == (old water.levels()).after_hours(old streams, hourly[..hour], buckets, rounds)

    spec earlier = water
    for done, edit stream in streams {
      invariant have_same_courses(streams, old streams)
      invariant water.entered == earlier.entered + Int(rain) * sizes[..done].sum()
      invariant water.levels() == earlier.levels().after_leaks((old streams)[..done], rain, buckets)

      stream.outflow += water.let_in(Int(rain) * stream.leak.size, stream.route, buckets)
    }

    emptied = rounds[hour]
    hours.push(Hour { water, streams, emptied })
    empty_each(edit water, emptied)
  }

  // Once the rain has stopped, one porter has time for them all.
  if porters > 0 { empty_each(edit water, buckets) }
  Storm { streams, hours }
}

fn empty_each(edit water: Water, spots: [Spot]) {
  claim water.levels() == (old water.levels()).after_emptying(spots)
  claim water.entered == old water.entered and water.carries_on_from(old water)

  for done, spot in spots {
    invariant water.levels() == (old water.levels()).after_emptying(spots[..done])

    water.empty_bucket(spot)
  }
}

// Each porter can empty one bucket in an hour. They go by how large its leaks are and how long it
// has waited, and not by how hard it rains. Otherwise lighter rain could change their rounds, and
// wet a room that the survey's worst case had left dry.
fn plan_rounds(
  water: Water,
  streams: [Stream],
  buckets: [Spot],
  porters: Size,
  hours: Size,
) -> List<List<Spot>> {
  var urgency = List.filled_by(frame.spot_count, spot => Int(water.in_bucket(spot)))
  var rounds = List<List<Spot>>()
  for _ in 0..hours {
    for stream in streams {
      if stream.route.outlet is :drip(spot) { urgency[spot] += stream.leak.size }
    }

    var round = buckets.filter(spot => urgency[spot] > 0).sorted_by(spot => (-urgency[spot], spot))
    round.truncate(porters)
    for spot in round { urgency[spot] = 0 }
    rounds.push(round)
  }

  rounds
}

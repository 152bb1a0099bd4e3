// A plain model of where water stands as a night goes by. It's only for proofs, and the code is
// proved to agree with it.
import ./frame { Route, Spot, Timber, spot_count }
import ./rooms { Room }
import ./storm { Stream }
import ./water { bucket_pints, room_pints, timber_pints }

// The pints in each bucket, timber and room.
pub spec data Levels { buckets: [Int], timbers: [Int], rooms: [Int] }

// Some levels once water has gone past, and how much of that is left.
pub spec data Flow { levels: [Int], left: Int }

// Water passes each of the `stops` in turn. Each takes up to `gulp` pints, until it holds `limit`.
pub spec fn flow_past(levels: [Int], stops: [Int], gulp: Int, limit: Int, pints: Int) -> Flow {
  claim result.levels.size == levels.size

  stop = stops.last() else return Flow { levels, left: pints }
  flow = flow_past(levels, stops[..stops.size - 1], gulp, limit, pints)
  level = flow.levels.get(stop) else return flow
  taken = min(min(flow.left, gulp), max(0, limit - level))
  var raised = flow.levels
  raised[stop] = level + taken
  Flow { levels: raised, left: flow.left - taken }
}

pub spec fn along_timbers(levels: [Int], timbers: [Timber], pints: Int) -> Flow {
  flow_past(levels, timbers.map(timber => Int(timber)), 1, timber_pints, pints)
}

pub spec fn through_rooms(levels: [Int], stack: [Room], pints: Int) -> Flow {
  flow_past(levels, stack.map(room => Int(room)), room_pints, room_pints, pints)
}

// The timbers come first, then any bucket that's under the drip, and then the rooms below that.
pub spec fn Levels.after_leak(self, pints: Int, route: Route, buckets: [Spot]) -> Levels {
  run = along_timbers(@timbers, route.timbers, pints)
  :drip(spot) = route.outlet else return Levels { ..self, timbers: run.levels }
  caught = flow_past(
    @buckets,
    if buckets.has(spot) { [spot] } else { [] },
    bucket_pints,
    bucket_pints,
    run.left,
  )
  fallen = through_rooms(@rooms, rooms.under(spot), caught.left)
  Levels { buckets: caught.levels, timbers: run.levels, rooms: fallen.levels }
}

pub spec fn Levels.after_emptying(self, spots: [Spot]) -> Levels {
  Levels {
    ..self,
    buckets: range_list(0, @buckets.size)
      .map(at => if spots.any(spot => spot == at) { 0 } else { @buckets[at] }),
  }
}

pub spec fn Levels.after_leaks(self, streams: [Stream], rain: u8, buckets: [Spot]) -> Levels {
  stream = streams.last() else return self
  earlier = @after_leaks(streams[..streams.size - 1], rain, buckets)
  earlier.after_leak(Int(rain) * stream.leak.size, stream.route, buckets)
}

// In each hour every leak runs, and then the buckets on that hour's round are emptied.
pub spec fn Levels.after_hours(
  self,
  streams: [Stream],
  hourly: [u8],
  buckets: [Spot],
  rounds: [List<Spot>],
) -> Levels {
  rain = hourly.last() else return self
  hour = hourly.size - 1
  wetted =
    @after_hours(streams, hourly[..hour], buckets, rounds).after_leaks(streams, rain, buckets)
  if hour < rounds.size { wetted.after_emptying(rounds[hour]) } else { wetted }
}

pub spec fn are_no_higher(low: [Int], high: [Int]) -> Bool {
  low.size == high.size and every i in 0..low.size { low[i] <= high[i] }
}

pub spec fn Levels.is_no_wetter_than(self, other: Levels) -> Bool {
  are_no_higher(@buckets, other.buckets)
    and are_no_higher(@timbers, other.timbers)
    and are_no_higher(@rooms, other.rooms)
}

// With the same leaks, buckets and rounds, lighter rain leaves nothing wetter.
pub proof fn less_rain_is_no_wetter(
  dusk: Levels,
  streams: [Stream],
  light: [u8],
  heavy: [u8],
  buckets: [Spot],
  rounds: [List<Spot>],
) {
  require light.size == heavy.size and every hour in 0..light.size { light[hour] <= heavy[hour] }

  claim dusk.after_hours(streams, light, buckets, rounds)
    .is_no_wetter_than(dusk.after_hours(streams, heavy, buckets, rounds))

  if light.size > 0 {
    hour = light.size - 1
    less_rain_is_no_wetter(dusk, streams, light[..hour], heavy[..hour], buckets, rounds)
    drier = dusk.after_hours(streams, light[..hour], buckets, rounds)
    wetter = dusk.after_hours(streams, heavy[..hour], buckets, rounds)
    leaks_keep_order(drier, wetter, light[hour], heavy[hour], streams, buckets)
  }
}

proof fn leaks_keep_order(
  drier: Levels,
  wetter: Levels,
  light: u8,
  heavy: u8,
  streams: [Stream],
  buckets: [Spot],
) {
  require drier.is_no_wetter_than(wetter) and light <= heavy

  claim drier.after_leaks(streams, light, buckets)
    .is_no_wetter_than(wetter.after_leaks(streams, heavy, buckets))

  if streams.size > 0 {
    leaks_keep_order(drier, wetter, light, heavy, streams[..streams.size - 1], buckets)
  }
}

// Something that's emptier may take more, but it ends no fuller, and lets no more past.
proof fn flow_keeps_order(
  low: [Int],
  high: [Int],
  less: Int,
  more: Int,
  stops: [Int],
  gulp: Int,
  limit: Int,
) {
  require are_no_higher(low, high) and less <= more

  about flow_past(low, stops, gulp, limit, less), flow_past(high, stops, gulp, limit, more)

  claim are_no_higher(
    flow_past(low, stops, gulp, limit, less).levels,
    flow_past(high, stops, gulp, limit, more).levels,
  )
  claim flow_past(low, stops, gulp, limit, less).left
    <= flow_past(high, stops, gulp, limit, more).left

  if stops.size > 0 {
    flow_keeps_order(low, high, less, more, stops[..stops.size - 1], gulp, limit)
  }
}

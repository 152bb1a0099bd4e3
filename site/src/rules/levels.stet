// A plain model of where water stands as a night goes by. It's only for proofs, and the code is
// proved to agree with it.
import ./frame { Route, Spot, Timber, spot_count }
import ./rooms { Room }
import ./storm { Stream }
import ./water { bucket_pints, room_pints, timber_pints }

// The pints in each bucket, timber and room.
pub spec data Levels { buckets: [Int], timbers: [Int], rooms: [Int] }

// Some levels once water has gone past, and how much of that is left.
pub spec data Flow { levels: [Int], left: Int }

// Water passes each of the `stops` in turn. Each takes up to `gulp` pints, until it holds `limit`.
pub spec fn flow_past(levels: [Int], stops: [Int], gulp: Int, limit: Int, pints: Int) -> Flow {
  claim result.levels.size == levels.size

  stop = stops.last() else return Flow { levels, left: pints }
  flow = flow_past(levels, stops[..stops.size - 1], gulp, limit, pints)
  level = flow.levels.get(stop) else return flow
  taken = min(min(flow.left, gulp), max(0, limit - level))
  var raised = flow.levels
  raised[stop] = level + taken
  Flow { levels: raised, left: flow.left - taken }
}

pub spec fn along_timbers(levels: [Int], timbers: [Timber], pints: Int) -> Flow {
  flow_past(levels, timbers.map(timber => Int(timber)), 1, timber_pints, pints)
}

pub spec fn through_rooms(levels: [Int], stack: [Room], pints: Int) -> Flow {
  flow_past(levels, stack.map(room => Int(room)), room_pints, room_pints, pints)
}

// The timbers come first, then any bucket that's under the drip, and then the rooms below that.
pub spec fn Levels.after_leak(self, pints: Int, route: Route, buckets: [Spot]) -> Levels {
  run = along_timbers(@timbers, route.timbers, pints)
  :drip(spot) = route.outlet else return Levels { ..self, timbers: run.levels }
  caught = flow_past(
    @buckets,
    if buckets.has(spot) { [spot] } else { [] },
    bucket_pints,
    bucket_pints,
    run.left,
  )
  fallen = through_rooms(@rooms, rooms.under(spot), caught.left)
  Levels { buckets: caught.levels, timbers: run.levels, rooms: fallen.levels }
}

pub spec fn Levels.after_emptying(self, spots: [Spot]) -> Levels {
  Levels {
    ..self,
    buckets: range_list(0, @buckets.size)
      .map(at => if spots.any(spot => spot == at) { 0 } else { @buckets[at] }),
  }
}

pub spec fn Levels.after_leaks(self, streams: [Stream], rain: u8, buckets: [Spot]) -> Levels {
  stream = streams.last() else return self
  earlier = @after_leaks(streams[..streams.size - 1], rain, buckets)
  earlier.after_leak(Int(rain) * stream.leak.size, stream.route, buckets)
}

// In each hour every leak runs, and then the buckets on that hour's round are emptied.
pub spec fn Levels.after_hours(
  self,
  streams: [Stream],
  hourly: [u8],
  buckets: [Spot],
  rounds: [List<Spot>],
) -> Levels {
  rain = hourly.last() else return self
  hour = hourly.size - 1
  wetted =
    @after_hours(streams, hourly[..hour], buckets, rounds).after_leaks(streams, rain, buckets)
  if hour < rounds.size { wetted.after_emptying(rounds[hour]) } else { wetted }
}

// One night of rain, an hour at a time, with the porters running between the buckets.
import ./frame { Route, Spot, Timber }
import ./roof { Leak }
import ./water { Water }

// A leak and its route. `outflow` is how much has reached the end of that.
pub data Stream { leak: Leak, route: Route, outflow: Int = 0 }

pub fn streams_of(leaks: [Leak], sagging: [Timber]) -> List<Stream> {
  leaks.map(leak => Stream { leak, route: frame.route_from(leak.entry.rafter, sagging) })
}

// The water at the end of an hour, and the buckets that the porters then emptied.
pub data Hour { water: Water, streams: List<Stream>, emptied: List<Spot> }

pub data Storm { streams: List<Stream>, hours: List<Hour> }

pub fn blow(
  edit water: Water,
  take streams: List<Stream>,
  hourly: [u8],
  buckets: [Spot],
  porters: Size,
) -> Storm {
  rounds = plan_rounds(water, streams, buckets, porters, hourly.size)
  var hours = List<Hour>()
  for hour, rain in hourly {
    for edit stream in streams {
      stream.outflow += water.let_in(Int(rain) * stream.leak.size, stream.route, buckets)
    }

    emptied = rounds[hour]
    hours.push(Hour { water, streams, emptied })
    for spot in emptied { water.empty_bucket(spot) }
  }

  // Once the rain has stopped, one porter has time for them all.
  if porters > 0 {
    for spot in buckets { water.empty_bucket(spot) }
  }

  Storm { streams, hours }
}

// Each porter can empty one bucket in an hour. They go by how large its leaks are and how long it
// has waited, and not by how hard it rains. Otherwise lighter rain could change their rounds, and
// wet a room that the survey's worst case had left dry.
fn plan_rounds(
  water: Water,
  streams: [Stream],
  buckets: [Spot],
  porters: Size,
  hours: Size,
) -> List<List<Spot>> {
  var urgency = List.filled_by(frame.spot_count, spot => Int(water.in_bucket(spot)))
  var rounds = List<List<Spot>>()
  for _ in 0..hours {
    for stream in streams {
      if stream.route.outlet is :drip(spot) { urgency[spot] += stream.leak.size }
    }

    var round = buckets.filter(spot => urgency[spot] > 0).sorted_by(spot => (-urgency[spot], spot))
    round.truncate(porters)
    for spot in round { urgency[spot] = 0 }
    rounds.push(round)
  }

  rounds
}

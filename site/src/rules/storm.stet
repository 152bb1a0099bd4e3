// One night of rain, an hour at a time, with the porters running between the buckets.
import ./frame { Route, Spot, Timber }
import ./roof { Leak }
import ./water { Water }

// A leak and its route. `outflow` is how much has reached the end of that.
pub data Stream { leak: Leak, route: Route, outflow: Int = 0 }

pub fn streams_of(leaks: [Leak], sagging: [Timber]) -> List<Stream> {
  leaks.map(leak => Stream { leak, route: frame.route_from(leak.entry.rafter, sagging) })
}

// The water at the end of an hour, and the buckets that the porters then emptied.
pub data Hour { water: Water, emptied: List<Spot> }

pub data Storm { streams: List<Stream>, hours: List<Hour> }

pub fn blow(
  edit water: Water,
  take streams: List<Stream>,
  hourly: [u8],
  buckets: [Spot],
  porters: Size,
) -> Storm {
  var hours = List<Hour>()
  for rain in hourly {
    for edit stream in streams {
      stream.outflow += water.let_in(Int(rain) * stream.leak.size, stream.route, buckets)
    }

    emptied = fullest(water, buckets, porters)
    hours.push(Hour { water, emptied })
    for spot in emptied { water.empty_bucket(spot) }
  }

  // Once the rain has stopped, one porter has time for them all.
  if porters > 0 {
    for spot in buckets { water.empty_bucket(spot) }
  }

  Storm { streams, hours }
}

// Each porter can empty one bucket in an hour, and they go to the fullest.
fn fullest(water: Water, buckets: [Spot], porters: Size) -> List<Spot> {
  var chosen = buckets.filter(spot => water.in_bucket(spot) > 0)
  chosen.sort_by(spot => (-water.in_bucket(spot), spot))
  chosen.truncate(porters)
  chosen
}

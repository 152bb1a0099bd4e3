// The account of every pint that has got in. Only this file can move water, and each move has to
// keep the account in balance.
import ./frame { Route, Spot, Timber, spot_count }
import ./levels { Flow, Levels, along_timbers, through_rooms }
import ./rooms { Room }

pub type Pints = Int where it >= 0

pub const bucket_pints = 16
pub const timber_pints = 8
pub const room_pints = 12

const timber_count = Timber.all.size
const room_count = Room.all.size

pub type Water {
  pub readonly entered: Pints = 0,
  pub readonly dried: Pints = 0,
  pub readonly drained: Pints = 0,
  carried_out: Pints = 0,
  in_buckets: [Pints; spot_count] = [0; spot_count],
  in_timbers: [Pints; timber_count] = [0; timber_count],
  in_rooms: [Pints; room_count] = [0; room_count],
}
  // Every drop that enters is caught, soaked up, dried or drained away.
  claim @entered
    == (@in_buckets.sum() + @carried_out)
      + (@in_timbers.sum() + @in_rooms.sum())
      + @dried
      + @drained
  claim every pints in @in_buckets { pints <= bucket_pints }
  // A room that gets wet stays wet until it's aired.
  claim every method except [dry] {
    every room: Room { @in_room(room) >= old @in_room(room) }
  }

pub fn Water.new() -> Water { Water {} }

// This counts what the porters have carried out, as well as what's still in the buckets.
pub fn Water.caught(self) -> Int { @in_buckets.sum() + @carried_out }
pub fn Water.soaked(self) -> Int { @in_timbers.sum() + @in_rooms.sum() }

pub fn Water.in_bucket(self, spot: Spot) -> Pints { @in_buckets[spot] }
pub fn Water.in_timber(self, timber: Timber) -> Pints { @in_timbers[Int(timber)] }
pub fn Water.in_room(self, room: Room) -> Pints { @in_rooms[Int(room)] }

pub spec fn Water.levels(self) -> Levels {
  Levels { buckets: @in_buckets, timbers: @in_timbers, rooms: @in_rooms }
}

// A pint that has been caught, dried or drained stays that way.
pub spec fn Water.carries_on_from(self, earlier: Water) -> Bool {
  @in_buckets.sum() + @carried_out >= earlier.in_buckets.sum() + earlier.carried_out
    and @dried >= earlier.dried
    and @drained >= earlier.drained
}

// Lets in an hour of one leak, and follows it until it's all accounted for. Returns how much of it
// reached the end of its route.
pub fn Water.let_in(edit self, pints: Pints, route: Route, buckets: [Spot]) -> Pints {
  claim @entered == old @entered + pints
  claim @carries_on_from(old self)
  claim result <= pints
  claim every spot: Spot { @in_bucket(spot) >= old @in_bucket(spot) }

  // Whatever the timbers, the bucket and the rooms don't take drains away.
  claim @levels() == (old @levels()).after_leak(pints, route, buckets)
  claim @dried == old @dried and @carried_out == old @carried_out

  // No timber gets wet unless it's on the route.
  claim every timber: Timber {
    route.timbers.has(timber) or @in_timber(timber) == old @in_timber(timber)
  }

  // No room gets wet unless it's under the drip.
  claim every room: Room {
    (route.outlet is :drip(spot) and room.is_under(spot)) or @in_room(room) == old @in_room(room)
  }

  claim every room: Room {
    old @in_room(room) <= @in_room(room) <= old @in_room(room) + pints
  }

  @entered += pints
  outflow = run_along(edit @in_timbers, route.timbers, pints)
  var left = outflow
  if route.outlet is :drip(spot) {
    if buckets.has(spot) { left = fill(edit @in_buckets[spot], bucket_pints, left) }
    left = fall_through(edit @in_rooms, rooms.under(spot), left)
  }

  @drained += left
  outflow
}

// Pours into something that holds up to `limit`, and returns what overflows.
fn fill(edit level: Pints, limit: Int, pints: Pints) -> Pints {
  taken = min(pints, max(0, limit - level))
  level += taken
  pints - taken
}

// Each timber soaks up a pint of what passes, until it's sodden.
fn run_along(edit levels: [Pints; timber_count], timbers: [Timber], pints: Pints) -> Pints {
  claim levels.sum() + result == old levels.sum() + pints and result <= pints
  claim along_timbers(old levels, timbers, pints) == Flow { levels, left: result }
  claim every other: Timber {
    timbers.has(other) or levels[Int(other)] == old levels[Int(other)]
  }

  var left = pints
  for done, timber in timbers {
    invariant along_timbers(old levels, timbers[..done], pints) == Flow { levels, left }

    if left > 0 and levels[Int(timber)] < timber_pints {
      levels[Int(timber)] += 1
      left -= 1
    }
  }

  left
}

// Each room soaks up all that it can, and the rest goes through its floor.
fn fall_through(edit levels: [Pints; room_count], stack: [Room], pints: Pints) -> Pints {
  claim levels.sum() + result == old levels.sum() + pints
  claim through_rooms(old levels, stack, pints) == Flow { levels, left: result }
  claim every other: Room {
    stack.has(other) or levels[Int(other)] == old levels[Int(other)]
  }

  claim every i in 0..room_count { old levels[i] <= levels[i] <= old levels[i] + pints }

  var left = pints
  for done, room in stack {
    invariant through_rooms(old levels, stack[..done], pints) == Flow { levels, left }
    invariant every i in 0..room_count {
      old levels[i] <= levels[i] <= old levels[i] + pints - left
    }

    left = fill(edit levels[Int(room)], room_pints, left)
  }

  left
}

pub fn Water.empty_bucket(edit self, spot: Spot) {
  claim @caught() == old @caught() and @in_bucket(spot) == 0
  claim @levels() == (old @levels()).after_emptying([spot])
  claim @dried == old @dried and @drained == old @drained

  @carried_out += @in_buckets[spot]
  @in_buckets[spot] = 0
}

// A timber that's been taken down dries on the woodpile.
pub fn Water.dry_out(edit self, timber: Timber) {
  claim @in_timber(timber) == 0 and @caught() == old @caught() and @drained == old @drained

  @dried += @in_timbers[Int(timber)]
  @in_timbers[Int(timber)] = 0
}

// Between storms the rooms are aired until they're dry, and each timber loses up to `pints`.
pub fn Water.dry(edit self, pints: Pints) {
  claim @entered == old @entered and @carries_on_from(old self)
  claim @caught() == old @caught() and @drained == old @drained
  claim every room: Room { @in_room(room) == 0 }
  claim every timber: Timber { @in_timber(timber) == max(0, old @in_timber(timber) - pints) }
  claim every spot: Spot { @in_bucket(spot) == old @in_bucket(spot) }

  @dried += @in_rooms.sum()
  @in_rooms = [0; room_count]
  for i in 0..timber_count {
    // Each pint that leaves a room or a timber is counted as dried.
    invariant @in_timbers.sum() + @dried == old (@in_timbers.sum() + @in_rooms.sum() + @dried)

    lost = min(pints, @in_timbers[i])
    @in_timbers[i] -= lost
    @dried += lost
  }
}

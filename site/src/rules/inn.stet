// The inn as it stands between two storms.
import ./frame { Part, Spot, Timber }
import ./guests { Booking, Payment, Reputation }
import ./jobs { Lists }
import ./roof { Roof, Slate }
import ./rooms { Room }
import ./rot { Rot, Woodwork }
import ./water { Water }
import ./weather { Season, Turn, Weather }

pub const most_porters = 4
pub const porter_wage = 9
pub const furnished_premium = 4
pub const survey_seasons = 4

// The bank takes the inn once it owes more than this.
pub const overdraft = 100

const house_upkeep = 40
const yearly_rise = 3
pub const wing_upkeep = 4

pub data Inn {
  seed: Int,
  roof: Roof,
  woodwork: Woodwork,
  water: Water = Water(),
  turn: Turn = 0,
  cash: Int = 80,
  reputation: Reputation = 40,
  parts: List<Part> = [:house],
  buckets: List<Spot> = [],
  spare_buckets: Size = 0,
  porters: Size = 0,
  shut: List<Room> = [],
  furnished: List<Room> = [],
  lists: Lists = Lists(),
  // The inn comes with the survey that was made for the will.
  survey_left: Size = survey_seasons,
}

pub fn inherit(seed: Int) -> Inn {
  slates = Roof([
    (:west_1, 76), (:west_2, 33), (:west_3, 25), (:west_4, 44), (:west_5, 76), (:west_6, 28),
    (:east_1, 78), (:east_2, 26), (:east_3, 38), (:east_4, 60), (:east_5, 30), (:east_6, 56),
  ])
  woodwork = Woodwork([
    (:west_1, 24), (:west_scissor, 38), (:east_heel, 18), (:east_1, 20), (:east_scissor, 14),
    (:west_heel, 26), (:west_5, 22), (:west_knee, 64), (:east_4, 10), (:prop, 28),
    (:lower_mast, 34), (:east_strut, 12), (:east_5, 32),
  ])
  Inn { seed, roof: slates, woodwork }
}

pub type Ending = ruined | survived

pub fn Inn.ending(self) -> Ending? {
  if @cash < -overdraft {
    :ruined
  } else if @turn == weather.season_count {
    :survived
  } else {
    none
  }
}

pub fn Inn.years_kept(self) -> Int { @turn / 4 }
pub fn Inn.season(self) -> Season { weather.season_of(@turn) }
pub fn Inn.weather(self) -> Weather { weather.on_turn(@seed, @turn) }

pub fn Inn.rooms(self) -> List<Room> { Room.all.filter(room => @parts.has(room.part())) }
pub fn Inn.timbers(self) -> List<Timber> { Timber.all.filter(timber => @parts.has(timber.part)) }
pub fn Inn.slates(self) -> List<Slate> { Slate.all.filter(slate => @parts.has(slate.rafter.part)) }

// The pints in the bucket on this spot, or none if there isn't one.
pub fn Inn.bucket_at(self, spot: Spot) -> Int? {
  if @buckets.has(spot) { @water.in_bucket(spot) } else { none }
}

pub fn Inn.is_surveyed(self) -> Bool { @survey_left > 0 }

// Rot is hidden until a surveyor finds it, or the timber sags.
pub fn Inn.known_rot(self, timber: Timber) -> Rot? {
  if @is_surveyed() or @woodwork.sags(timber) { @woodwork.rot_in(timber) } else { none }
}

pub fn Inn.upkeep(self) -> Int {
  house_upkeep + yearly_rise * @years_kept() + wing_upkeep * @parts.count(part => part != :house)
}

pub fn Inn.wages(self) -> Int { porter_wage * @porters }

pub fn Inn.rent_of(self, room: Room) -> Payment {
  if @furnished.has(room) { room.rent + furnished_premium } else { room.rent }
}

pub fn Inn.is_unsafe(self, room: Room) -> Bool {
  Timber.all.any(
    timber => @woodwork.rot_in(timber) == rot.rotten and room.is_under(timber.sag_spot())
  )
}

pub fn Inn.travelers(self) -> Size { guests.travelers(@reputation, @season()) }

spec fn Inn.is_open(self, room: Room) -> Bool {
  @parts.has(room.part()) and not @shut.has(room) and not @is_unsafe(room)
}

// Guests go by the rent as it stands, furniture included. A tie goes by the table of rooms.
spec fn Inn.is_better(self, room: Room, other: Room) -> Bool {
  @rent_of(room) > @rent_of(other) or (@rent_of(room) == @rent_of(other) and Int(room) < Int(other))
}

// From the best down.
fn Inn.open_rooms(self) -> List<Room> {
  claim every room: Room { result.has(room) == @is_open(room) }
  claim every later in 0..result.size {
    every earlier in 0..later { @is_better(result[earlier], result[later]) }
  }

  var found = List<Room>()
  for done, room in Room.all {
    invariant every other: Room { found.has(other) == (Int(other) < done and @is_open(other)) }
    invariant found.all_distinct(it => it)

    if @parts.has(room.part()) and not @shut.has(room) and not @is_unsafe(room) { found.push(room) }
  }

  spec unsorted = found
  ranked = found.sorted_by(room => (-@rent_of(room), Int(room)))
  prove every room: Room { ranked.has(room) == unsorted.has(room) }
  ranked
}

// Travelers take the best rooms that are open.
pub fn Inn.bookings(self) -> List<Booking> {
  claim every booking in result {
    @is_open(booking.room) and booking.paid == @rent_of(booking.room)
  }

  // No room is let twice.
  claim every later in 0..result.size {
    every earlier in 0..later { result[earlier].room != result[later].room }
  }

  // An open room is only empty once every traveler has a better one.
  claim result.size <= @travelers()
  claim every room: Room {
    if @is_open(room) and not result.any(booking => booking.room == room) {
      result.size == @travelers() and every booking in result { @is_better(booking.room, room) }
    }
  }

  // No open room is empty while a cheaper one is let.
  claim every room: Room {
    if @is_open(room) and result.any(booking => booking.paid < @rent_of(room)) {
      result.any(booking => booking.room == room)
    }
  }

  offered = @open_rooms()
  List.filled_by(min(@travelers(), offered.size), i => Booking {
    room: offered[i],
    guest: @turn * 7 + i,
    paid: @rent_of(offered[i]),
  })
}

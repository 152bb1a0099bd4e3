// What the cutaway shows at each moment of a season. The views only draw it.
import ./frame { Spot }
import ./guests { Booking }
import ./inn { Inn }
import ./night { Night }
import ./roof { Roof, Slate }
import ./rooms { Room }
import ./storm { Stream }

pub type Occupancy = taken(guest: Size) | vacant | shut | unsafe

pub data RoomScene {
  key room: Room,
  rent: Int,
  is_furnished: Bool,
  occupancy: Occupancy,
  is_at_risk: Bool = false,
  pints: Int = 0,
  refund: Int = 0,
}

// The water that a patch turns away. Its entry is none if it reaches the gutter.
pub data Diversion { key patched: Slate, entry: Slate? }

pub type Time = day | night | dawn

pub data Scene {
  time: Time,
  inn: Inn,
  rooms: List<RoomScene>,
  porters: List<Spot>,
  streams: List<Stream> = [],
  diversions: List<Diversion> = [],
  // Slates that are whole now, but that the surveyor expects to crack tonight.
  failing: List<Slate> = [],
  // Slates that are tight now, but that the surveyor expects to work loose tonight.
  loosening: List<Slate> = [],
  // Slates that are worn but whole, if there's a survey to say how worn.
  measured: List<Slate> = [],
  has_rainbow: Bool = false,
}

// By day the water is only drawn if there's a survey to say where it will go.
pub fn by_day(inn: Inn, forecast: Night?) -> Scene {
  claim if forecast is some(feared) { result.loosening == feared.loosened_slates() }
  claim if forecast is some(feared) { result.failing == feared.holed_slates() }

  var scene = Scene { time: :day, inn, rooms: rooms_of(inn), porters: porters_at(inn, []) }
  feared = forecast else return scene
  scene.streams = feared.storm.streams
  scene.diversions = diversions_on(feared.roof)
  scene.failing = feared.holed_slates()
  scene.loosening = feared.loosened_slates()
  scene.measured = inn.slates().filter(slate => inn.roof.condition(slate) == :worn)
  for edit shown in scene.rooms { shown.is_at_risk = feared.wet_rooms().has(shown.room) }
  scene
}

pub fn at_hour(night: Night, hour: Int) -> Scene {
  now = night.storm.hours[hour]
  inn = Inn { ..night.before, roof: night.roof, water: now.water }
  rooms = rooms_of(inn).map(shown => RoomScene { ..shown, pints: now.water.in_room(shown.room) })
  Scene {
    time: :night,
    inn,
    rooms,
    porters: porters_at(inn, now.emptied),
    streams: now.streams,
    diversions: diversions_on(night.roof),
  }
}

pub fn at_dawn(night: Night) -> Scene {
  var scene = Scene { ..at_hour(night, night.storm.hours.size - 1), time: :dawn }
  scene.inn.water = night.after.water
  scene.has_rainbow = night.storm.streams.is_empty()
  for edit shown in scene.rooms {
    shown.refund = night.receipts.first_where(it => it.booking.room == shown.room)?.refund else 0
  }

  scene
}

// The last picture is of a bright morning, or of an empty house in the dark.
pub fn at_the_end(inn: Inn) -> Scene {
  has_survived = inn.ending() == :survived
  time: Time = if has_survived { :dawn } else { :night }
  Scene { time, inn, rooms: rooms_of(inn), porters: [], has_rainbow: has_survived }
}

fn diversions_on(roof: Roof) -> List<Diversion> {
  patches = Slate.all.filter(slate => roof.is_patched(slate))
  patches.map(patched => Diversion { patched, entry: roof.entry_for(patched) })
}

fn rooms_of(inn: Inn) -> List<RoomScene> {
  bookings = if inn.ending() == :ruined { List<Booking>() } else { inn.bookings() }
  inn.rooms().map(room => RoomScene {
    room,
    rent: inn.rent_of(room),
    is_furnished: inn.furnished.has(room),
    occupancy: occupancy(inn, room, bookings),
  })
}

fn occupancy(inn: Inn, room: Room, bookings: [Booking]) -> Occupancy {
  if bookings.first_where(it => it.room == room) is some(booking) { return :taken(booking.guest) }
  if inn.is_unsafe(room) { :unsafe } else if inn.shut.has(room) { :shut } else { :vacant }
}

// Porters with no bucket to empty wait on these spots, where drips seldom fall.
const resting_spots: List<Spot> = [7, 4, 13, 2]

fn porters_at(inn: Inn, emptying: List<Spot>) -> List<Spot> {
  var spots = emptying + resting_spots.filter(spot => not emptying.has(spot))
  spots.truncate(inn.porters)
  spots.sorted()
}

// The spots that have a bucket, or that some timber would drip on if water reached it.
pub fn Scene.bucket_spots(self) -> List<Spot> {
  var spots = @inn.buckets
  for timber in @inn.timbers() {
    if timber.outlet(@inn.woodwork.sags(timber)) is some(:drip(spot)) and not spots.has(spot) {
      spots.push(spot)
    }
  }

  spots.sort()
  spots
}

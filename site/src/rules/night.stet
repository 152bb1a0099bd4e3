// A season's turn: the wind, then the rain, then the reckoning.
import ./frame { Spot, Timber }
import ./guests { Booking, Receipt }
import ./inn { Inn }
import ./roof { Roof, Slate }
import ./rooms { Room }
import ./storm { Storm }
import ./water { Water }
import ./weather { Weather }
import ./wind { Damage }

// A season's line in the books.
pub data Accounts { rent: Int, refunds: Int, wages: Int, upkeep: Int }

pub fn Accounts.profit(self) -> Int { @rent - @refunds - @wages - @upkeep }

pub data Night {
  weather: Weather,
  storm: Storm,
  receipts: List<Receipt>,
  accounts: Accounts,
  before: Inn,
  // The roof that the rain fell on, once the wind had been at it.
  roof: Roof,
  after: Inn,
}

pub fn Night.wet_rooms(self) -> List<Room> {
  Room.all.filter(room => @after.water.in_room(room) > 0)
}

pub fn Night.refunded_rooms(self) -> List<Room> {
  @receipts.filter(receipt => receipt.refund > 0).map(receipt => receipt.booking.room)
}

// The rooms that lost their fine furniture in this night.
pub fn Night.ruined_rooms(self) -> List<Room> {
  // No room's rent falls unless it's one of these.
  claim every room: Room {
    result.has(room) == (@after.rent_of(room) < @before.rent_of(room))
  }

  Room.all.filter(room => @before.furnished.has(room) and not @after.furnished.has(room))
}

pub fn Night.wind_damage(self, slate: Slate) -> Damage? {
  wind.damage_to(slate, @before.roof, @roof)
}

// The slates that were worn but whole by day, and that had a hole by the time that the rain fell.
pub fn Night.holed_slates(self) -> List<Slate> {
  claim every slate: Slate {
    result.has(slate)
      == (@before.roof.condition(slate) == :worn and @roof.condition(slate).hole > 0)
  }

  Slate.all.filter(slate => @wind_damage(slate) == :holed)
}

// The slates that were tight by day, and that the wind had loosened before the rain.
pub fn Night.loosened_slates(self) -> List<Slate> {
  claim every slate: Slate {
    result.has(slate)
      == (@before.roof.condition(slate) == :tight and @roof.condition(slate) != :tight)
  }

  Slate.all.filter(slate => @wind_damage(slate) == :loosened)
}

// Those of them that water then got in at.
pub fn Night.breached_slates(self) -> List<Slate> {
  claim every slate: Slate {
    result.has(slate)
      == (@loosened_slates().has(slate)
        and any stream in @storm.streams { stream.leak.entry == slate })
  }

  @loosened_slates().filter(slate => @storm.streams.any(stream => stream.leak.entry == slate))
}

// The morning names just the slates that were tight by day and let in a patch's water.
pub proof fn breaches_are_named(inn: Inn, weather: Weather, real: Night) {
  require inn.ending() is none and pass(inn, weather) == real

  claim every slate: Slate {
    real.breached_slates().has(slate)
      == (inn.roof.condition(slate) == :tight and any stream in real.storm.streams {
        stream.leak.entry == slate and inn.roof.is_patched(stream.leak.hole)
      })
  }

  // Water only gets in at slates with no hole if a patch has sent it there.
  prove every stream in real.storm.streams {
    real.roof.entry_for(stream.leak.hole) == stream.leak.entry
      and real.roof.wear_of(stream.leak.hole) >= roof.cracking_wear
  }
}

pub fn pass(before: Inn, weather: Weather) -> Night {
  require before.ending() is none

  claim result.before == before and result.weather == weather

  // The rain falls on the inn's own roof.
  claim result.roof.is_worn_from(before.roof)
  claim result.roof == wind.weathered_roof(before, weather.gale)

  // Each of that roof's leaks runs from the rafter where it gets in, by the timbers as they stand.
  claim result.storm.streams.map(stream => stream.leak) == result.roof.leaks()
  claim every stream in result.storm.streams {
    stream.route.is_way_from(stream.leak.entry.rafter, before.woodwork.all_sagging())
  }

  claim every hour in result.storm.hours {
    storm.have_same_courses(hour.streams, result.storm.streams)
  }

  // A timber that's off those routes only dries, and a room that isn't under their drips is dry.
  claim every timber: Timber {
    storm.runs_along(result.storm.streams, timber)
      or result.after.water.in_timber(timber)
        == max(0, before.water.in_timber(timber) - before.season().drying)
  }

  claim every room: Room {
    storm.drips_over(result.storm.streams, room) or result.after.water.in_room(room) == 0
  }

  // Each room gets just what the model in levels.stet gives it.
  spec dusk = water_at_dusk(before)
  spec courses = storm.streams_of(
    wind.weathered_roof(before, weather.gale).leaks(),
    before.woodwork.all_sagging(),
  )
  claim result.after.water.levels().rooms
    == dusk.levels()
      .after_hours(courses, weather.hourly, before.buckets, result.storm.rounds()).rooms
  claim result.storm.rounds()
    == storm.plan_rounds(dusk, courses, before.buckets, before.porters, weather.hourly.size)

  // The account carries on from the night before, and grows by just the rain that got in.
  claim result.after.water.carries_on_from(before.water)
  claim result.after.water.entered
    == before.water.entered
      + weather.hourly.sum(rain => Int(rain)) * result.roof.leaks().sum(leak => Int(leak.size))

  // Every guest gets a receipt, which has a refund exactly when their own room has water in it.
  claim result.receipts.map(receipt => receipt.booking) == before.bookings()
  claim every receipt in result.receipts {
    (receipt.refund > 0) == (result.after.water.in_room(receipt.booking.room) > 0)
  }

  claim every receipt in result.receipts {
    receipt.pints == result.after.water.in_room(receipt.booking.room)
  }

  // That's exactly when their room got wet in some hour of this night.
  claim result.storm.hours.size == weather.hourly.size
  claim every receipt in result.receipts {
    (receipt.refund > 0) == result.storm.wets(receipt.booking.room)
  }

  // Nobody is refunded for a night when nothing got in, however wet the last one was.
  claim if result.after.water.entered == before.water.entered { result.accounts.refunds == 0 }

  // The till follows the receipts, and no storm can cost more than the rent that it brought.
  claim result.accounts.rent == result.receipts.sum(receipt => receipt.booking.paid)
  claim result.accounts.refunds == result.receipts.sum(receipt => receipt.refund)
  claim result.accounts.wages == before.wages() and result.accounts.upkeep == before.upkeep()
  claim result.after.cash == before.cash + result.accounts.profit()
  claim result.after.cash + result.accounts.refunds + before.wages() + before.upkeep()
    == before.cash + result.accounts.rent
  claim result.after.cash >= before.cash - before.wages() - before.upkeep()

  // A soaking ruins fine furniture, whether or not the room is let, and nothing else does.
  claim every room: Room {
    result.after.furnished.has(room)
      == (before.furnished.has(room) and result.after.water.in_room(room) < guests.soaking_pints)
  }

  // Only a porter empties a bucket.
  claim if before.porters == 0 {
    every spot: Spot {
      result.after.water.in_bucket(spot) >= before.water.in_bucket(spot)
    }
  }

  // The night itself mends no slates, builds no wing and finishes no job.
  claim every slate: Slate {
    result.after.roof.wear_of(slate) >= before.roof.wear_of(slate)
  }

  claim result.after.parts == before.parts and result.after.lists == before.lists

  // Each night takes a season, in which the timbers rot by the water that it left in them.
  claim result.after.turn == before.turn + 1
  claim result.after.woodwork == before.woodwork.after_season(result.after.water)

  roof = wind.weathered_roof(before, weather.gale)
  var after = before
  after.water = water_at_dusk(before)
  streams = storm.streams_of(roof.leaks(), before.woodwork.all_sagging())
  blown = storm.blow(edit after.water, streams, weather.hourly, before.buckets, before.porters)
  receipts = settle(before.bookings(), after.water)
  accounts = add_up(before, receipts)

  // No room holds more than got in, so a night with no leak has no refund.
  prove if after.water.entered == before.water.entered { accounts.refunds == 0 } by {
    prove every receipt in receipts { receipt.refund == 0 }
  }

  after.cash += accounts.profit()
  after.reputation = guests.reputation_after(before.reputation, receipts)
  after.roof = roof
  age(edit after)
  Night { weather, storm: blown, receipts, accounts, before, roof, after }
}

pub fn water_at_dusk(inn: Inn) -> Water {
  claim every room: Room { result.in_room(room) == 0 }
  claim every spot: Spot { result.in_bucket(spot) == inn.water.in_bucket(spot) }
  claim every timber: Timber {
    result.in_timber(timber) == max(0, inn.water.in_timber(timber) - inn.season().drying)
  }

  claim result.entered == inn.water.entered and result.carries_on_from(inn.water)

  var water = inn.water
  water.dry(inn.season().drying)
  water
}

fn settle(bookings: [Booking], water: Water) -> List<Receipt> {
  bookings.map(booking => booking.settle(water.in_room(booking.room)))
}

fn add_up(inn: Inn, receipts: [Receipt]) -> Accounts {
  Accounts {
    rent: receipts.sum(receipt => receipt.booking.paid),
    refunds: receipts.sum(receipt => receipt.refund),
    wages: inn.wages(),
    upkeep: inn.upkeep(),
  }
}

// The rest of the season goes by. Fine furniture doesn't survive a soaking.
fn age(edit inn: Inn) {
  inn.furnished = inn.furnished.filter(room => inn.water.in_room(room) < guests.soaking_pints)
  inn.woodwork = inn.woodwork.after_season(inn.water)
  inn.roof.age_patches()
  inn.survey_left = max(0, inn.survey_left - 1)
  inn.turn += 1
}

// The surveyor's forecast of the coming night, and the proofs that it can be trusted.
import ./guests { Receipt }
import ./inn { Inn }
import ./levels
import ./night { Night }
import ./roof { Slate }
import ./rooms { Room }
import ./scene { by_day }
import ./storm
import ./wind

// What a surveyor expects: the coming night, if it rains its hardest throughout.
pub fn forecast(inn: Inn) -> Night? {
  claim (result is not none) == (inn.survey_left > 0 and inn.ending() is none)

  // It fears no harder rain than could really fall.
  claim if result is some(feared) {
    every pints in feared.weather.hourly { pints == inn.weather().rain.peak }
  }

  if inn.is_surveyed() and inn.ending() is none {
    night.pass(inn, inn.weather().at_its_worst())
  } else {
    none
  }
}

// The night is never worse than its forecast, whatever state the inn is in.
pub proof fn survey_keeps_its_promises(inn: Inn, feared: Night, real: Night) {
  require forecast(inn) == feared and night.pass(inn, inn.weather()) == real

  // A room that isn't marked "At risk" stays dry.
  claim every room: Room {
    feared.wet_rooms().has(room) or real.after.water.in_room(room) == 0
  }

  // "Every guest will stay dry", or else "Guests may get wet in" these rooms alone.
  claim every receipt in real.receipts {
    feared.refunded_rooms().has(receipt.booking.room) or receipt.pints == 0
  }

  // "For up to £N in refunds".
  claim real.accounts.refunds <= feared.accounts.refunds

  (weather, dusk) = (inn.weather(), night.water_at_dusk(inn))
  streams =
    storm.streams_of(wind.weathered_roof(inn, weather.gale).leaks(), inn.woodwork.all_sagging())
  prove real.storm.rounds() == feared.storm.rounds()
  levels.less_rain_is_no_wetter(
    dusk.levels(),
    streams,
    weather.hourly,
    weather.at_its_worst().hourly,
    inn.buckets,
    real.storm.rounds(),
  )
  prove every room: Room {
    real.after.water.in_room(room) <= feared.after.water.in_room(room)
  }

  prove real.receipts.size == feared.receipts.size
  prove every i in 0..real.receipts.size { real.receipts[i].booking == feared.receipts[i].booking }
  prove every i in 0..real.receipts.size { real.receipts[i].refund <= feared.receipts[i].refund }

  // No guest gets more back than was feared, so nor do they all together.
  refunds_keep_order(real.receipts, feared.receipts)
}

proof fn refunds_keep_order(less: [Receipt], more: [Receipt]) {
  require less.size == more.size and every i in 0..less.size { less[i].refund <= more[i].refund }

  claim less.sum(receipt => receipt.refund) <= more.sum(receipt => receipt.refund)

  if less.size > 0 {
    refunds_keep_order(less[..less.size - 1], more[..more.size - 1])
  }
}

// A survey foretells the wind exactly, whatever state the inn is in.
pub proof fn loose_slates_are_foretold(inn: Inn, real: Night) {
  require inn.is_surveyed() and inn.ending() is none and night.pass(inn, inn.weather()) == real

  spec warned = by_day(inn, forecast(inn)).loosening
  claim every slate: Slate {
    warned.has(slate)
      == (inn.roof.condition(slate) == :tight and real.roof.condition(slate) != :tight)
  }

  // No water gets in at tight slates that gave no warning.
  claim every stream in real.storm.streams {
    inn.roof.condition(stream.leak.entry) != :tight or warned.has(stream.leak.entry)
  }

  // The forecast has harder rain, but the same wind.
  prove forecast(inn) is some(feared) and feared.before == inn and feared.roof == real.roof
}

// The chalk is on just the slates that are whole by day, and that will have a hole in the night.
pub proof fn new_holes_are_foretold(inn: Inn, real: Night) {
  require inn.is_surveyed() and inn.ending() is none and night.pass(inn, inn.weather()) == real

  claim every slate: Slate {
    by_day(inn, forecast(inn)).failing.has(slate)
      == (inn.roof.condition(slate).hole == 0 and real.roof.condition(slate).hole > 0)
  }

  prove forecast(inn) is some(feared) and feared.before == inn and feared.roof == real.roof
}

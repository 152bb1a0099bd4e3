// The calendar and the weather. Each season is played as its one worst night.
import random

pub const first_year = 1871
pub const season_count = 40
pub const hours_a_night = 8

// How many seasons have been played.
pub type Turn = Int where 0 <= it <= season_count

// `visitors` are the extra guests that it brings, and `drying` the pints that a timber loses first.
pub table Season | label: Str | visitors: Int | drying: u8 | wetness: Int | gale_percent: Int {
  spring         | "Spring"   | 1             | 3          | 2            | 25
  summer         | "Summer"   | 3             | 6          | 0            | 10
  autumn         | "Autumn"   | 1             | 3          | 4            | 55
  winter         | "Winter"   | 0             | 1          | 4            | 60
}

pub fn season_of(turn: Turn) -> Season { Season.all[turn % 4] }
pub fn date_of(turn: Turn) -> Text { "{season_of(turn).label} {first_year + turn / 4}" }

// `peak` is the most that the gauge takes in an hour.
pub table Rain | label: Str    | peak: u8 {
  showers      | "Showers"     | 3
  steady       | "Steady rain" | 4
  downpour     | "Downpour"    | 5
  deluge       | "Deluge"      | 7
}

pub type Side = west | east

pub data Weather { rain: Rain, gale: Side?, hourly: List<u8> }

// The same seed always brings the same ten years, and the later ones are wetter.
pub fn on_turn(seed: Int, turn: Turn) -> Weather {
  claim result.hourly.size == hours_a_night
  claim every pints in result.hourly { pints <= result.rain.peak }

  var rng = random.stream(seed, turn)
  season = season_of(turn)
  rain = Rain.all[min(3, (season.wetness + turn / 8 + rng.below(8)) / 4)]
  side = Side.all[rng.below(2)]
  gale = if turn > 0 and rng.below(100) < season.gale_percent { some(side) } else { none }
  hourly = List.filled_by(hours_a_night, _ => rain.peak - u8(rng.below(3)))
  Weather { rain, gale, hourly }
}

pub fn Weather.at_its_worst(self) -> Weather {
  Weather { ..self, hourly: List.filled(hours_a_night, @rain.peak) }
}

pub fn Weather.describe(self) -> Text {
  if @gale is some(side) { "{@rain.label}, {side.name} gale" } else { @rain.label }
}

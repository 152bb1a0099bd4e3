// What the wind does to the slates, before each night's rain.
import ./inn { Inn }
import ./roof { Roof, Slate }
import ./weather { Side }

// Slates wear faster when they face a gale, and when the rafter under them is rotting. The gales
// get worse over the years.
pub fn weathered_roof(inn: Inn, gale: Side?) -> Roof {
  claim result.is_worn_from(inn.roof)

  // No tight slates crack in a single night.
  claim every slate: Slate {
    if inn.roof.condition(slate) == :tight { result.condition(slate).hole == 0 }
  }

  var roof = inn.roof
  slates = inn.slates()
  prove slates.all_distinct(it => it)
  for done, slate in slates {
    // The last gales and a rotten rafter come to 19 points between them.
    invariant every other: Slate {
      roof.wear_of(other)
        <= inn.roof.wear_of(other) + if slates[..done].has(other) { 19 } else { 0 }
    }

    from_wind = if gale == slate.side() { 4 + inn.turn / 4 } else { 0 }
    roof.batter(slate, u8(1 + from_wind + inn.woodwork.rot_in(slate.rafter) / 25))
  }

  roof
}

// Tight slates are loosened, worn ones are holed, and a hole that was there already is widened.
pub type Damage = loosened | holed | widened

// This is none if the slates are in the same condition as before, though they may be more worn.
pub fn damage_to(slate: Slate, before: Roof, after: Roof) -> Damage? {
  (was, now) = (before.condition(slate), after.condition(slate))
  match was {
    :tight if now != :tight => :loosened
    :worn if now.hole > 0 => :holed
    :cracked | :broken if now.hole > was.hole => :widened
    else => none
  }
}

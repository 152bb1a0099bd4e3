// How the timbers rot, and what that does to the price of replacing them.
import ./frame { Timber }
import ./water { Water }

// A percentage.
pub type Rot = Int where 0 <= it <= 100

// From here, rot grows even in dry wood.
pub const rooted = 30

// From here, a timber sags. It drips, and rots those that it's pegged to.
pub const sagging = 60

// Nobody may sleep under the middle of a timber that has rotted through.
pub const rotten = 100

const timber_count = Timber.all.size

pub type Woodwork { rot: [Rot; timber_count] = [0; timber_count] }

pub fn Woodwork.new(rotting: [(Timber, Rot)]) -> Woodwork {
  var woodwork = Woodwork {}
  for (timber, rot) in rotting { woodwork.rot[Int(timber)] = rot }
  woodwork
}

pub fn Woodwork.rot_in(self, timber: Timber) -> Rot { @rot[Int(timber)] }
pub fn Woodwork.sags(self, timber: Timber) -> Bool { @rot_in(timber) >= sagging }

pub fn Woodwork.all_sagging(self) -> List<Timber> {
  claim every timber: Timber { result.has(timber) == (@rot_in(timber) >= sagging) }

  Timber.all.filter(timber => @sags(timber))
}

pub fn Woodwork.replace(edit self, timber: Timber) { @rot[Int(timber)] = 0 }

pub fn price_to_replace(rot: Rot) -> Int { 10 + rot / 5 + rot * rot / 200 }

fn Woodwork.growth(self, timber: Timber, water: Water) -> Int {
  claim result >= 0
  claim if water.in_timber(timber) > 0 or @rot_in(timber) >= rooted { result > 0 }

  from_damp = water.in_timber(timber).ceil_div(2)
  from_itself = if @rot_in(timber) >= rooted { 1 } else { 0 }
  is_infected = Timber.all.any(other => @sags(other) and other.is_pegged_to(timber))
  from_damp + from_itself + (if is_infected { 2 } else { 0 })
}

pub fn Woodwork.after_season(self, water: Water) -> Woodwork {
  // Rot never heals.
  claim every timber: Timber { result.rot_in(timber) >= @rot_in(timber) }

  // Any timber that's wet, or where rot has taken root, gets worse until it has rotted through.
  claim every timber: Timber {
    if (water.in_timber(timber) > 0 or @rot_in(timber) >= rooted) and @rot_in(timber) < rotten {
      result.rot_in(timber) > @rot_in(timber)
    }
  }

  var later = self
  for timber in Timber.all {
    later.rot[Int(timber)] = min(rotten, @rot_in(timber) + @growth(timber, water))
  }

  later
}

pub proof fn delay_is_never_cheaper(now: Rot, later: Rot) {
  claim if now <= later { price_to_replace(now) <= price_to_replace(later) }

  // Prices are whole pounds, so it can take a few points of rot to raise one.
  claim if later - now >= (if now >= rooted { 3 } else { 5 }) {
    price_to_replace(now) < price_to_replace(later)
  }
}

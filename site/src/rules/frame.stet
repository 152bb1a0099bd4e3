// The inn's timber frame, and the way that water runs along it. The cutaway is drawn from these
// same coordinates, so y grows downward.

pub data Point { x: u16, y: u16 }

pub table Part | label: Str {
  house        | "The house"
  west_wing    | "West wing"
  east_wing    | "East wing"
}

// The loft floor is divided into spots, two over each bedroom, and a bucket can stand on each.
pub const spot_count = 16
pub const spot_width = 70
pub type Spot = Int where 0 <= it < spot_count

pub fn middle_of(spot: Spot) -> Int { spot * spot_width + spot_width / 2 }

pub table part_at(spot: Spot) -> Part {
  0..=1  => :west_wing
  2..=13 => :house
  else   => :east_wing
}

fn at(x: u16, y: u16) -> Point { Point { x, y } }

pub table Timber | label: Str           | top: Point    | foot: Point   | part: Part {
  west_1         | "West rafter 1"      | at(560, 58)   | at(490, 104)  | :house
  west_2         | "West rafter 2"      | at(490, 104)  | at(420, 150)  | :house
  west_3         | "West rafter 3"      | at(420, 150)  | at(350, 196)  | :house
  west_4         | "West rafter 4"      | at(350, 196)  | at(280, 242)  | :house
  west_5         | "West rafter 5"      | at(280, 242)  | at(210, 288)  | :house
  west_6         | "West rafter 6"      | at(210, 288)  | at(140, 334)  | :house
  east_1         | "East rafter 1"      | at(560, 58)   | at(630, 104)  | :house
  east_2         | "East rafter 2"      | at(630, 104)  | at(700, 150)  | :house
  east_3         | "East rafter 3"      | at(700, 150)  | at(770, 196)  | :house
  east_4         | "East rafter 4"      | at(770, 196)  | at(840, 242)  | :house
  east_5         | "East rafter 5"      | at(840, 242)  | at(910, 288)  | :house
  east_6         | "East rafter 6"      | at(910, 288)  | at(980, 334)  | :house
  west_scissor   | "West scissor beam"  | at(490, 104)  | at(665, 262)  | :house
  east_scissor   | "East scissor beam"  | at(630, 104)  | at(455, 262)  | :house
  west_heel      | "West heel"          | at(455, 262)  | at(385, 334)  | :house
  east_heel      | "East heel"          | at(665, 262)  | at(735, 334)  | :house
  west_strut     | "West strut"         | at(350, 196)  | at(455, 334)  | :house
  east_strut     | "East strut"         | at(770, 196)  | at(665, 334)  | :house
  upper_mast     | "Upper ship's mast"  | at(420, 150)  | at(525, 250)  | :house
  lower_mast     | "Lower ship's mast"  | at(525, 250)  | at(595, 334)  | :house
  prop           | "Uncle's prop"       | at(840, 242)  | at(805, 334)  | :house
  west_knee      | "West knee"          | at(210, 288)  | at(245, 334)  | :house
  east_knee      | "East knee"          | at(910, 288)  | at(875, 334)  | :house
  west_wing_1    | "West wing rafter 1" | at(140, 372)  | at(70, 406)   | :west_wing
  west_wing_2    | "West wing rafter 2" | at(70, 406)   | at(0, 440)    | :west_wing
  west_wing_knee | "West wing knee"     | at(70, 406)   | at(105, 440)  | :west_wing
  east_wing_1    | "East wing rafter 1" | at(980, 372)  | at(1050, 406) | :east_wing
  east_wing_2    | "East wing rafter 2" | at(1050, 406) | at(1120, 440) | :east_wing
  east_wing_knee | "East wing knee"     | at(1050, 406) | at(1015, 440) | :east_wing
}

// Every timber runs downhill, from its top to its foot.
claim every timber: Timber { timber.top.y < timber.foot.y }

pub fn Timber.middle(self) -> (Int, Int) {
  ((Int(@top.x) + @foot.x) / 2, (Int(@top.y) + @foot.y) / 2)
}

fn Timber.fall(self) -> Int { Int(@foot.y) - @top.y }
fn Timber.reach(self) -> Int { (Int(@foot.x) - @top.x).abs() }

fn Timber.is_steeper_than(self, other: Timber) -> Bool {
  @fall() * other.reach() > other.fall() * @reach()
}

pub fn Timber.ends_at_gutter(self) -> Bool {
  self is :west_6 | :east_6 | :west_wing_2 | :east_wing_2
}

// Timbers are pegged together at their ends. Those that only cross don't touch.
pub fn Timber.is_pegged_to(self, other: Timber) -> Bool {
  self != other and [other.top, other.foot].any(end => end == @top or end == @foot)
}

// Whether `a` falls further than `b` over the same distance across.
spec fn is_steeper(a: Timber, b: Timber) -> Bool {
  (Int(a.foot.y) - a.top.y) * (Int(b.foot.x) - b.top.x).abs()
    > (Int(b.foot.y) - b.top.y) * (Int(a.foot.x) - a.top.x).abs()
}

// At the foot of a timber, water takes the steepest of those that start there.
pub fn Timber.next(self) -> Timber? {
  claim if result is some(next) { next.top == @foot }
  claim every other in Timber.all {
    if other.top == @foot { result is not none }
  }

  claim every other: Timber {
    if other.top == @foot and result is some(next) and other != next { is_steeper(next, other) }
  }

  var steepest: Timber? = none
  for other in Timber.all {
    if other.top != @foot { continue }
    if other.is_steeper_than(steepest else other) or steepest is none { steepest = other }
  }

  steepest
}

// The spot that a timber drips on once it sags. That's the one under its middle, or the downhill
// one if its middle lies between two.
pub fn Timber.sag_spot(self) -> Spot {
  (x, _) = @middle()
  if @foot.x < @top.x { (x - 1) / spot_width } else { x / spot_width }
}

pub type Outlet = gutter | drip(Spot)

// Where water leaves the frame from this timber, or none if it runs on to another.
pub fn Timber.outlet(self, is_sagging: Bool) -> Outlet? {
  // Water falls straight down, from somewhere along the timber.
  claim if result is some(:drip(spot)) {
    min(@top.x, @foot.x) <= middle_of(spot) <= max(@top.x, @foot.x)
  }

  // It has run some way down the timber by then, so none soaks up water that only met its top.
  claim if result is some(:drip(spot)) { middle_of(spot) != @top.x }

  // A timber that sags always drips, and a sound one only does from a foot that leads nowhere.
  claim if is_sagging {
    result is some(:drip(_))
  } else {
    (result is none) == (@next() is not none)
  }

  claim if not is_sagging and result is some(:drip(spot)) { middle_of(spot) == @foot.x }

  if is_sagging { return :drip(@sag_spot()) }
  if @ends_at_gutter() { return :gutter }
  if @next() is none { :drip(Int(@foot.x) / spot_width) } else { none }
}

// The timbers that some water runs along, in order, and where it leaves the last of them.
pub type Route { pub readonly timbers: List<Timber>, pub readonly outlet: Outlet }
  claim @timbers.size > 0
  // Water never jumps a gap. It joins each timber at the top, so it never climbs either.
  claim every i in 1..@timbers.size { @timbers[i].top == @timbers[i - 1].foot }
  // At each fork it takes the steepest way.
  claim every i in 1..@timbers.size { @timbers[i - 1].next() == @timbers[i] }

pub fn Route.last(self) -> Timber { @timbers[@timbers.size - 1] }

// It begins at `start`, and goes on until it meets an outlet or a timber that sags.
pub spec fn Route.is_way_from(self, start: Timber, sagging: [Timber]) -> Bool {
  @timbers[0] == start
    and @last().outlet(sagging.has(@last())) == @outlet
    and every i in 0..@timbers.size - 1 { not sagging.has(@timbers[i]) }
}

pub fn route_from(start: Timber, sagging: [Timber]) -> Route {
  claim result.is_way_from(start, sagging)

  // Every route ends.
  claim terminates
  claim never panics

  var timbers: List<Timber> = [start]
  loop {
    decreases u16.max_value() - timbers[timbers.size - 1].top.y

    last = timbers[timbers.size - 1]
    if last.outlet(sagging.has(last)) is some(outlet) { return Route { timbers, outlet } }
    timbers.push(last.next() else panic("a timber with no outlet leads to another"))
  }
}

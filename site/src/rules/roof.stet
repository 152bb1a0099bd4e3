// The slates: how they wear, and where the rain gets in.
import ./frame { Timber }
import ./weather { Side }

// Each run of slates lies on one rafter, and sheds its rain on the run below it.
pub table Slate | label: Str           | rafter: Timber {
  west_1        | "West slates 1"      | :west_1
  west_2        | "West slates 2"      | :west_2
  west_3        | "West slates 3"      | :west_3
  west_4        | "West slates 4"      | :west_4
  west_5        | "West slates 5"      | :west_5
  west_6        | "West slates 6"      | :west_6
  east_1        | "East slates 1"      | :east_1
  east_2        | "East slates 2"      | :east_2
  east_3        | "East slates 3"      | :east_3
  east_4        | "East slates 4"      | :east_4
  east_5        | "East slates 5"      | :east_5
  east_6        | "East slates 6"      | :east_6
  west_wing_1   | "West wing slates 1" | :west_wing_1
  west_wing_2   | "West wing slates 2" | :west_wing_2
  east_wing_1   | "East wing slates 1" | :east_wing_1
  east_wing_2   | "East wing slates 2" | :east_wing_2
}

const slate_count = Slate.all.size

// The gale that these slates face.
pub fn Slate.side(self) -> Side {
  if @rafter.foot.x < @rafter.top.x { :west } else { :east }
}

// The next slates down the slope, or none at the gutter.
pub fn Slate.below(self) -> Slate? {
  Slate.all.first_where(other => other.rafter.top == @rafter.foot)
}

// `hole` is how many pints get in for each pint of rain that the gauge takes.
pub table Condition | label: Str | hole: u8 {
  tight             | "Tight"    | 0
  worn              | "Worn"     | 0
  cracked           | "Cracked"  | 1
  broken            | "Broken"   | 2
  gone              | "Gone"     | 3
}

pub type Wear = Int where 0 <= it <= 100

pub const cracking_wear = 60

claim every wear: Wear { (condition_at(wear).hole > 0) == (wear >= cracking_wear) }

table condition_at(wear: Wear) -> Condition {
  0..25  => :tight
  25..60 => :worn
  60..75 => :cracked
  75..95 => :broken
  else   => :gone
}

pub const patch_seasons = 4
type PatchLife = Int where 0 <= it <= patch_seasons

pub type Roof {
  wear: [Wear; slate_count] = [0; slate_count],
  patches: [PatchLife; slate_count] = [0; slate_count],
}

pub fn Roof.new(worn: [(Slate, Wear)]) -> Roof {
  var roof = Roof {}
  for (slate, wear) in worn { roof.wear[Int(slate)] = wear }
  roof
}

pub fn Roof.wear_of(self, slate: Slate) -> Wear { @wear[Int(slate)] }
pub fn Roof.condition(self, slate: Slate) -> Condition { condition_at(@wear_of(slate)) }
pub fn Roof.patch_left(self, slate: Slate) -> Int { @patches[Int(slate)] }
pub fn Roof.is_patched(self, slate: Slate) -> Bool { @patch_left(slate) > 0 }

// No slates have been mended, and the patches are as they were.
pub spec fn Roof.is_worn_from(self, earlier: Roof) -> Bool {
  @patches == earlier.patches and every slate: Slate { @wear_of(slate) >= earlier.wear_of(slate) }
}

pub fn Roof.patch(edit self, slate: Slate) { @patches[Int(slate)] = patch_seasons }

pub fn Roof.reslate(edit self, slate: Slate) {
  @wear[Int(slate)] = 0
  @patches[Int(slate)] = 0
}

pub fn Roof.batter(edit self, slate: Slate, wear: u8) {
  @wear[Int(slate)] = min(100, @wear_of(slate) + wear)
}

pub fn Roof.age_patches(edit self) {
  for edit seasons in @patches { seasons = max(0, seasons - 1) }
}

// Rain that's bound for `hole` gets in at `entry`. The two differ when the hole has a patch.
pub data Leak { hole: Slate, entry: Slate, size: u8 }

// Whether both are on one slope of one part's roof, and `slate` is no higher than `other`.
spec fn is_at_or_below(slate: Slate, other: Slate) -> Bool {
  (lower, upper) = (slate.rafter, other.rafter)
  lower.part == upper.part
    and (lower.foot.x < lower.top.x) == (upper.foot.x < upper.top.x)
    and lower.top.y >= upper.top.y
}

spec fn Roof.admits(self, slate: Slate) -> Bool {
  @patch_left(slate) == 0 and @condition(slate) != :tight
}

// A patch doesn't get rid of water. That runs on down the roof, over patches and tight slates, and
// gets in at the first that are neither. This is none if it reaches the gutter first.
pub fn Roof.entry_for(self, hole: Slate) -> Slate? {
  claim if result is some(entry) {
    not @is_patched(entry) and entry.rafter.top.y >= hole.rafter.top.y
  }

  // The water stays on its own slope, and never passes slates that would let it in.
  claim if result is some(entry) { is_at_or_below(entry, hole) and @admits(entry) }
  claim every slate: Slate {
    if is_at_or_below(slate, hole) and @admits(slate) {
      result is some(entry) and is_at_or_below(slate, entry)
    }
  }

  // Only a patch can move a leak.
  claim if @wear_of(hole) >= cracking_wear and not @is_patched(hole) { result == hole }
  claim terminates
  claim never panics

  var slate = hole
  while @is_patched(slate) or @condition(slate) == :tight {
    decreases u16.max_value() - slate.rafter.top.y

    slate = try slate.below()
  }

  slate
}

spec fn Roof.is_leaking(self, slate: Slate) -> Bool {
  @wear_of(slate) >= cracking_wear and @entry_for(slate) is not none
}

pub fn Roof.leaks(self) -> List<Leak> {
  // Every hole leaks, in the house or a wing, unless its water reaches the gutter. None leaks
  // twice.
  claim every slate: Slate {
    result.count(leak => leak.hole == slate) == if @is_leaking(slate) { 1 } else { 0 }
  }

  claim every leak in result {
    @entry_for(leak.hole) == leak.entry and leak.size == @condition(leak.hole).hole
  }

  var leaks = List<Leak>()
  for done, hole in Slate.all {
    invariant every slate: Slate {
      leaks.count(leak => leak.hole == slate)
        == if Int(slate) < done and @is_leaking(slate) { 1 } else { 0 }
    }

    size = @condition(hole).hole
    if size > 0 and @entry_for(hole) is some(entry) { leaks.push(Leak { hole, entry, size }) }
  }

  leaks
}

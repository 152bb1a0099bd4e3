// Where things are in the cutaway, in the same units as the timber frame.
import ../rules/frame { Part, Spot }
import ../rules/roof { Slate }
import ../rules/rooms { Room, Storey }

pub const room_width = 2 * frame.spot_width
pub const room_height = 96
pub const floor_thickness = 8
pub const ground = 712

pub table ceiling_of(storey: Storey) -> Int {
  :top    => 408
  :first  => 512
  :ground => 616
}

pub fn corner_of(room: Room) -> Text {
  "translate({room.bay * room_width} {ceiling_of(room.storey)})"
}

pub fn loft_floor(spot: Spot) -> Int {
  ceiling_of(if frame.part_at(spot) == :house { :top } else { :first }) - floor_thickness
}

// Which way x goes, as these slates run down to the gutter.
pub fn downhill(slate: Slate) -> Int {
  if slate.side() == :west { -1 } else { 1 }
}

// How far across the middle of a wing's plot is.
pub fn middle_of_plot(wing: Part) -> Int {
  if wing == :west_wing { 69 } else { 1051 }
}

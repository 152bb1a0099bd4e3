// The bedrooms, and which of them lie under each spot in the loft.
import ./frame { Part, Spot }

pub type Bay = Int where 0 <= it < 8
pub type Storey = top | first | ground
pub type Rent = Int where 1 <= it <= 100

// The rooms are listed from the dearest down. Guests take rooms of equal rent in this order.
pub table Room | label: Str    | bay: Bay | storey: Storey | rent: Rent {
  suite        | "Royal Suite" | 4        | :top           | 24
  heron        | "Heron"       | 3        | :top           | 13
  swan         | "Swan"        | 5        | :top           | 13
  willow       | "Willow"      | 0        | :first         | 12
  alder        | "Alder"       | 7        | :first         | 12
  iris         | "Iris"        | 0        | :ground        | 11
  rush         | "Rush"        | 7        | :ground        | 11
  otter        | "Otter"       | 2        | :top           | 10
  teal         | "Teal"        | 6        | :top           | 9
  coot         | "Coot"        | 1        | :top           | 8
  trout        | "Trout"       | 4        | :first         | 8
  pike         | "Pike"        | 3        | :first         | 7
  perch        | "Perch"       | 5        | :first         | 7
  newt         | "Newt"        | 2        | :first         | 6
  eel          | "Eel"         | 6        | :first         | 5
  toad         | "Toad"        | 1        | :first         | 5
}

claim every i in 1..Room.all.size { Room.all[i - 1].rent >= Room.all[i].rent }

pub fn Room.part(self) -> Part { frame.part_at(@bay * 2) }

pub fn Room.is_under(self, spot: Spot) -> Bool { @bay == spot / 2 }

// Such as "over the west side of Swan".
pub fn place_of(spot: Spot) -> Text {
  "over the {if spot % 2 == 0 { "west" } else { "east" }} side of {under(spot)[0].label}"
}

// From the highest down.
pub fn under(spot: Spot) -> List<Room> {
  claim every room: Room { result.has(room) == room.is_under(spot) }
  claim every i in 1..result.size { Int(result[i - 1].storey) <= Int(result[i].storey) }
  claim never panics

  Room.all.filter(room => room.is_under(spot)).sorted_by(room => Int(room.storey))
}

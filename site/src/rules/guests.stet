// What guests pay, what they get back, and what that does to the inn's name.
import ./rooms { Room }
import ./water { Pints }
import ./weather { Season }

pub type Payment = Int where it >= 1

// A room that takes this much water is soaked, and with less it's only damp.
pub const soaking_pints = 6

// `guest` picks the guest's name and looks.
pub data Booking { room: Room, guest: Size, paid: Payment }

pub type Receipt {
  pub readonly booking: Booking,
  pub readonly pints: Pints,
  pub readonly refund: Int,
}
  // Guests receive a refund exactly when their room got wet.
  claim (@refund > 0) == (@pints > 0)
  // It never exceeds what they paid, and nobody is charged more in the morning.
  claim 0 <= @refund <= @booking.paid
  // A damp night costs the inn half of the rent, rounded up, and a soaking costs all of it.
  claim if 0 < @pints < soaking_pints { @refund == @booking.paid.ceil_div(2) }
  claim if @pints >= soaking_pints { @refund == @booking.paid }

pub fn Booking.settle(self, pints: Pints) -> Receipt {
  claim result.booking == self and result.pints == pints

  refund = if pints >= soaking_pints { @paid } else if pints > 0 { @paid - @paid / 2 } else { 0 }
  Receipt { booking: self, pints, refund }
}

pub type Reputation = Int where 0 <= it <= 100

pub fn travelers(reputation: Reputation, season: Season) -> Size {
  2 + reputation / 8 + season.visitors
}

// A dry night is soon forgotten, but a wet one is talked about, most of all if it was dear.
pub fn reputation_after(reputation: Reputation, receipts: [Receipt]) -> Reputation {
  praise = min(3, receipts.count(receipt => receipt.refund == 0).ceil_div(3))
  complaints = receipts.sum(receipt => receipt.refund.ceil_div(3))
  (reputation + praise - complaints).clamp(0, 100)
}

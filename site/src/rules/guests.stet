// What guests pay, what they get back, and what that does to the inn's name.
import ./rooms { Room }
import ./water { Pints }
import ./weather { Season }

pub type Payment = Int where it >= 1

// A room that takes this much water is soaked, and with less it's only damp.
pub const soaking_pints = 6

pub const refund_per_pint = 2

// `guest` picks the guest's name and looks.
pub data Booking { room: Room, guest: Size, paid: Payment }

pub type Receipt {
  pub readonly booking: Booking,
  pub readonly pints: Pints,
  pub readonly refund: Int,
}
  // Guests receive a refund exactly when their room got wet.
  claim (@refund > 0) == (@pints > 0)
  // It never exceeds what they paid, and nobody is charged more in the morning.
  claim 0 <= @refund <= @booking.paid
  // Up to five pints cost the inn £2 each, as far as the rent goes, and more cost all of it.
  claim if 1 <= @pints <= 5 { @refund == min(2 * @pints, @booking.paid) }
  claim if @pints >= 6 { @refund == @booking.paid }

pub fn Booking.settle(self, pints: Pints) -> Receipt {
  claim result.booking == self and result.pints == pints

  refund = if pints >= soaking_pints { @paid } else { min(refund_per_pint * pints, @paid) }
  Receipt { booking: self, pints, refund }
}

// Keeping some of the water out of a room never adds to its refund.
pub proof fn more_water_never_refunds_less(booking: Booking, less: Pints, more: Pints) {
  require less <= more

  claim booking.settle(less).refund <= booking.settle(more).refund
}

pub type Reputation = Int where 0 <= it <= 100

pub fn travelers(reputation: Reputation, season: Season) -> Size {
  2 + reputation / 8 + season.visitors
}

// A dry night is soon forgotten, but a wet one is talked about, most of all if it was dear.
pub fn reputation_after(reputation: Reputation, receipts: [Receipt]) -> Reputation {
  praise = min(3, receipts.count(receipt => receipt.refund == 0).ceil_div(3))
  complaints = receipts.sum(receipt => receipt.refund.ceil_div(3))
  (reputation + praise - complaints).clamp(0, 100)
}

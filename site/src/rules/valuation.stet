// What the inn is worth at the end, which is the player's score.
import ./inn { Inn }
import ./orders { Order }
import ./rot

pub data Valuation { cash: Int, rooms: Int, good_name: Int, waiting_jobs: Int, repairs: Int }

pub fn Valuation.total(self) -> Int { @cash + @rooms + @good_name + @waiting_jobs - @repairs }

// A buyer takes off twice the price of each repair, so it never pays to leave one for them.
pub fn of(inn: Inn) -> Valuation {
  holes = inn.slates().filter(slate => inn.roof.condition(slate).hole > 0)
  decay = inn.timbers().map(timber => inn.woodwork.rot_in(timber)).filter(it => it >= rot.rooted)
  Valuation {
    cash: inn.cash,
    rooms: 7 * inn.rooms().sum(room => Int(inn.rent_of(room))),
    good_name: 3 * inn.reputation,
    waiting_jobs: inn.lists.waiting.sum(booked => booked.paid),
    repairs: 2
      * (holes.sum(slate => Order.reslate(slate).price(inn)) + decay.sum(rot.price_to_replace)),
  }
}

pub table Rank | title: Str                 | least_worth: Int {
  leaky        | "Still the Inn of Buckets" | 0
  respectable  | "A Respectable House"      | 1200
  fine         | "A Fine Old Inn"           | 2500
  driest       | "The Pride of the County"  | 4000
}

pub fn rank_for(worth: Int) -> Rank {
  Rank.all.last_where(rank => rank.least_worth <= worth) else :leaky
}

pub fn Rank.next(self) -> Rank? { Rank.all.get(Int(self) + 1) }

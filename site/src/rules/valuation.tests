import ./roof

test "the inherited inn is worth its rooms, less twice what it needs spent on it" {
  // Three broken runs of slates cost £35 each and a cracked one £25. Four timbers cost £108.
  expect of(inn.inherit(1))
    == Valuation { cash: 80, rooms: 7 * 115, good_name: 120, waiting_jobs: 0, repairs: 476 }
  expect of(inn.inherit(1)).total() == 529
}

test "a buyer counts a wing's holes too, and rot from 30%" {
  winged = Inn {
    seed: 1,
    roof: roof.Roof([(:west_wing_1, 60), (:west_wing_2, 59)]),
    woodwork: rot.Woodwork([(:west_wing_1, 29), (:west_wing_knee, 30)]),
    parts: [:house, :west_wing],
  }

  expect of(winged).repairs == 2 * (25 + 20)
}

test "a waiting job adds what was paid for it, and its hole or rot is still taken off" {
  var booked = inn.inherit(1)
  for order in [Order.reslate(:west_1), :replace(:west_knee)] { order.carry_out(edit booked) }
  expect of(booked) == Valuation { ..of(inn.inherit(1)), cash: 3, waiting_jobs: 35 + 42 }
  expect of(booked).total() == 529
}

expect [-5, 1199, 1200, 3999, 4000].map(rank_for) == [:leaky, :leaky, :respectable, :fine, :driest]

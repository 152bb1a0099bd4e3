import ./roof

test "the inherited inn is worth its rooms, less twice what it needs spent on it" {
  // Three broken runs of slates cost £50 each and a cracked one £40. Four timbers cost £108.
  expect of(inn.inherit(1)) == Valuation { cash: 80, rooms: 7 * 115, good_name: 120, repairs: 596 }
  expect of(inn.inherit(1)).total() == 409
}

test "a buyer counts a wing's holes too, and rot from 30%" {
  winged = Inn {
    seed: 1,
    roof: roof.Roof([(:west_wing_1, 60), (:west_wing_2, 59)]),
    woodwork: rot.Woodwork([(:west_wing_1, 29), (:west_wing_knee, 30)]),
    parts: [:house, :west_wing],
  }

  expect of(winged).repairs == 2 * (40 + 20)
}

expect [-5, 1199, 1200, 3999, 4000].map(rank_for) == [:leaky, :leaky, :respectable, :fine, :driest]

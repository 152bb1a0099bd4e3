test "the inherited inn is worth its rooms, less twice what it needs spent on it" {
  // Three broken runs of slates cost £50 each and a cracked one £40. Four timbers cost £108.
  expect of(inn.inherit(1)) == Valuation { cash: 80, rooms: 7 * 115, good_name: 120, repairs: 596 }
  expect of(inn.inherit(1)).total() == 409
}

expect [-5, 1199, 1200, 3999, 4000].map(rank_for) == [:leaky, :leaky, :respectable, :fine, :driest]

fn mixed() -> Lists {
  var lists = Lists()
  lists.book(:slates(:west_1), 35)
  lists.book(:wing(:east_wing), 180)
  lists.book(:slates(:east_4), 25)
  lists.book(:timber(:west_1), 16)
  lists.book(:slates(:east_1), 45)
  lists
}

test "slates join the end of the slater's list, and a timber or a wing the carpenter's" {
  expect mixed().of(:slater).map(it => (it.job.label(), it.paid))
    == [("West slates 1", 35), ("East slates 4", 25), ("East slates 1", 45)]
  expect mixed().of(:carpenter).map(it => (it.job.label(), it.paid))
    == [("East wing", 180), ("West rafter 1", 16)]
}

test "only jobs on the same list count as ahead of one" {
  expect mixed().waiting.map(it => mixed().ahead_of(it.job)) == [0, 0, 1, 1, 2].map(it => some(it))
  expect mixed().ahead_of(:timber(:east_4)) is none and not mixed().has(:timber(:east_4))
}

test "crossing off a job leaves the rest in order" {
  var lists = mixed()
  lists.cross_off(:slates(:east_4))
  expect lists.waiting.map(it => it.paid) == [35, 180, 16, 45]
}

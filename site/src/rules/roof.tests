fn holed_at_the_ridge() -> Roof { Roof([(:west_1, 80), (:west_2, 40), (:west_3, 40)]) }

test "only slates that have cracked let the rain in, and worse ones let in more" {
  roof = Roof([(:west_1, 59), (:west_2, 60), (:west_3, 75), (:west_4, 95)])
  expect roof.leaks().map(leak => (leak.entry, leak.size))
    == [(:west_2, 1), (:west_3, 2), (:west_4, 3)]
}

test "a patch sends all of its water in under the worn slates below" {
  var roof = holed_at_the_ridge()
  roof.patch(:west_1)
  expect roof.leaks() == [Leak { hole: :west_1, entry: :west_2, size: 2 }]
}

test "diverted water runs over tight slates and other patches, as far as the gutter" {
  var roof = holed_at_the_ridge()
  roof.patch(:west_1)
  roof.reslate(:west_2)
  expect roof.entry_for(:west_1) == :west_3
  roof.patch(:west_3)
  expect roof.leaks().is_empty()
}

test "a patch lasts four seasons" {
  var roof = holed_at_the_ridge()
  roof.patch(:west_1)
  for _ in 0..3 { roof.age_patches() }
  expect roof.entry_for(:west_1) == :west_2
  roof.age_patches()
  expect roof.entry_for(:west_1) == :west_1
}

test "new slates end a leak, and need no patch" {
  var roof = holed_at_the_ridge()
  roof.patch(:west_1)
  roof.reslate(:west_1)
  expect roof.leaks().is_empty() and not roof.is_patched(:west_1)
}

test "a wing's slates leak as the house's do" {
  roof = Roof([(:west_wing_2, 60), (:east_wing_1, 95)])
  expect roof.leaks().map(leak => (leak.entry, leak.size)) == [(:west_wing_2, 1), (:east_wing_1, 3)]
}

test "a patch at the eaves sends its water to the gutter, and not to the wing or the other slope" {
  var roof = Roof(Slate.all.map(slate => (slate, Wear(40))) + [(:west_6, 80)])
  roof.patch(:west_6)
  expect roof.leaks().is_empty()
}

test "each run of slates lies on the rafter of the same name" {
  for slate in Slate.all { expect slate.rafter.name == slate.name }
}

expect [24, 25, 74, 75, 94, 95].map(wear => condition_at(wear))
  == [:tight, :worn, :cracked, :broken, :broken, :gone]

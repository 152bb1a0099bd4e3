import ../rules/inn { Inn }
import ../rules/roof { Roof }
import ../rules/samples { steady }

test "a room is in the news in the hour that the water first reaches it" {
  wet = night.pass(
    Inn { seed: 1, roof: Roof([(:west_2, 80)]), woodwork: rot.Woodwork([]) },
    steady(),
  )
  expect [0, 1, 2].map(hour => of_the_hour(wet, hour)) == [
    "8 pints get in. The water reaches Royal Suite!",
    "8 pints get in.",
    "8 pints get in. The water reaches Trout!",
  ]
}

test "new damage is reported once" {
  frail = Inn {
    seed: 1,
    roof: Roof([(:west_1, 59)]),
    woodwork: rot.Woodwork([(:prop, 59), (:west_knee, 99)]),
  }

  first = night.pass(frail, steady())
  expect of_the_roof(first) == [
    "West slates 1 have cracked.",
    "Uncle's prop has begun to sag.",
    "West knee has rotted through.",
  ]
  expect of_the_roof(night.pass(first.after, steady())).is_empty()
}

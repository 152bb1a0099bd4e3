// What's said of slates whose wear goes from one figure to the other.
fn damage(was: roof.Wear, now: roof.Wear) -> Damage? {
  damage_to(:west_1, Roof([(:west_1, was)]), Roof([(:west_1, now)]))
}

test "slates are only damaged when they pass into a worse condition" {
  expect damage(24, 25) == :loosened
  expect damage(59, 60) == :holed and damage(59, 75) == :holed
  expect damage(74, 75) == :widened and damage(94, 95) == :widened
  expect [damage(0, 24), damage(25, 59), damage(60, 74), damage(75, 94), damage(95, 100)].all(
    it => it is none
  )
}

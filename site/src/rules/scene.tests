import ./rot { Woodwork }

fn surveyed(roof: Roof) -> Scene {
  today = Inn { seed: 1, roof, woodwork: Woodwork([]) }
  by_day(today, night.forecast(today))
}

test "the surveyor chalks the slates that will crack tonight" {
  expect surveyed(Roof([(:west_1, 58), (:west_2, 59), (:west_3, 60)])).failing == [:west_2]
}

test "a patch's water is drawn to where it gets in, even if those slates only loosen tonight" {
  var patched = Roof([(:west_1, 80), (:west_2, 24)])
  patched.patch(:west_1)
  scene = surveyed(patched)
  expect scene.diversions[0].entry == :west_2 and scene.streams[0].leak.entry == :west_2
}

test "a bucket can be set under every drip" (rotting: List<(frame.Timber, rot.Rot)>) {
  today = Inn { ..inn.inherit(1), woodwork: Woodwork(rotting) }
  scene = by_day(today, night.forecast(today))
  for stream in scene.streams {
    if stream.route.outlet is :drip(spot) { expect scene.bucket_spots().has(spot) }
  }
}

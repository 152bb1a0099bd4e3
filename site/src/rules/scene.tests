import ./rot { Woodwork }
import ./samples
import ./survey

fn surveyed(roof: Roof) -> Scene {
  today = Inn { seed: 1, roof, woodwork: Woodwork([]) }
  by_day(today, survey.forecast(today))
}

test "the surveyor chalks the slates that will crack tonight" {
  expect surveyed(Roof([(:west_1, 58), (:west_2, 59), (:west_3, 60)])).failing == [:west_2]
}

test "a patch's water is drawn to where it gets in, even if those slates only loosen tonight" {
  var patched = Roof([(:west_1, 80), (:west_2, 24)])
  patched.patch(:west_1)
  scene = surveyed(patched)
  expect scene.diversions[0].entry == :west_2 and scene.streams[0].leak.entry == :west_2
}

test "a bucket can be set under every drip" (rotting: List<(frame.Timber, rot.Rot)>) {
  today = Inn { ..inn.inherit(1), woodwork: Woodwork(rotting) }
  scene = by_day(today, survey.forecast(today))
  for stream in scene.streams {
    if stream.route.outlet is :drip(spot) { expect scene.bucket_spots().has(spot) }
  }
}

test "by day, a survey shows the very routes that the night then shows" (seed: Int) {
  today = samples.inn_from(seed)
  planned = by_day(today, survey.forecast(today))
  passed = night.pass(today, today.weather())
  for shown in List.filled_by(8, hour => at_hour(passed, hour)) + [at_dawn(passed)] {
    expect shown.streams.map(it => (it.leak, it.route))
      == planned.streams.map(it => (it.leak, it.route))
    expect shown.diversions == planned.diversions
    expect shown.inn.woodwork == today.woodwork and shown.inn.roof == passed.roof
    for i, room in shown.rooms { expect room.pints == 0 or planned.rooms[i].is_at_risk }
  }

  expect at_dawn(passed).inn.water == passed.after.water
  for stream in planned.streams {
    expect stream.route.timbers.all(timber => today.timbers().has(timber))
    if stream.route.outlet is :drip(spot) { expect planned.bucket_spots().has(spot) }
  }
}

test "a patch's runoff ends where its leak begins, or at the gutter if there's no leak" (
  seed: Int,
) {
  today = samples.inn_from(seed)
  shown = at_hour(night.pass(today, today.weather()), 0)
  expect shown.diversions.map(it => it.patched) == Slate.all.filter(it => today.roof.is_patched(it))
  for diversion in shown.diversions {
    stream = shown.streams.first_where(it => it.leak.hole == diversion.patched)
    expect diversion.entry == stream.map(it => it.leak.entry)
  }
}

import ./samples

test "a room that the survey expects to be dry stays dry, even when the porters are stretched" {
  for seed in 0..300 {
    now = Inn {
      ..inn.inherit(seed),
      turn: seed % 40,
      buckets: [3, 5, 10, 11],
      porters: 1 + seed % 3,
    }

    feared = (forecast(now) else panic("the inn comes with a survey")).wet_rooms()
    expect night.pass(now, now.weather()).wet_rooms().all(room => feared.has(room))
  }
}

test "the survey's rooms and its sum hold with patches, wings, sags and part-full buckets" {
  var all_dry = 0, as_feared = 0, better = 0
  for seed in 0..1000 {
    now = samples.inn_from(seed)
    feared = forecast(now) else panic("every sample is surveyed")
    real = night.pass(now, now.weather())
    expect real.wet_rooms().all(room => feared.wet_rooms().has(room))
    expect real.refunded_rooms().all(room => feared.refunded_rooms().has(room))
    expect real.accounts.refunds <= feared.accounts.refunds
    if feared.refunded_rooms().is_empty() {
      all_dry += 1
    } else if real.accounts.refunds == feared.accounts.refunds {
      as_feared += 1
    } else {
      better += 1
    }
  }

  // The samples would show little if they didn't have plenty of each.
  expect all_dry > 100 and as_feared > 100 and better > 100
}

expect date_of(0) == "Spring 1871"
expect date_of(season_count - 1) == "Winter 1880"

test "it rains in every hour, and never harder than was forecast" (seed: Int, turn: Turn) {
  weather = on_turn(seed, turn)
  expect weather.hourly.size == hours_a_night
  expect weather.hourly.all(pints => 1 <= pints <= weather.rain.peak)
}

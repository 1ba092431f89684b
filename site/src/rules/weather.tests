fn rain_between(seed: Int, first: Hour, end: Hour) -> Int {
  var total = 0
  for hour in first..end { total += at(seed, hour).rain }
  total
}

test "the tide falls and rises twice in a season" {
  expect [0, 6, 12, 18].map(hour => at(1, hour).sea) == [70, -70, 70, -70]
}

test "a storm holds the low tide up, and the last storm holds it highest" {
  expect at(1, 54).sea == -16
  expect at(1, 7 * 96 + 54).sea == 26
}

test "summer is dry, and the last storm is wetter than the first" (seed: u16) {
  expect rain_between(seed, 24, 48) == 0
  expect 24 < rain_between(seed, 48, 72) < rain_between(seed, 720, 744)
}

test "the wind holds for a whole tide" (seed: u16, hour: Hour) {
  expect at(seed, hour).wind == at(seed, hour - hour % 12).wind
}

test "a storm never blows from where the summer's wind did" (seed: u16) {
  expect at(seed, 47).wind.from != at(seed, 48).wind.from
}

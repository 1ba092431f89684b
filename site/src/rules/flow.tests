test "a ditch carries a third of the difference in level, downhill" {
  high = Plot(:field, -100, 0, 40)
  low = Plot(:field, -112, 0, 40)
  expect along_ditch(high, low) == 4
  expect along_ditch(low, high) == 0
}

test "a ditch runs the other way once its upper field has sunk" {
  var peat = Plot(:field, -100, 50, 10)
  clay = Plot(:field, -106, 0, 10)
  expect (along_ditch(peat, clay), along_ditch(clay, peat)) == (2, 0)
  for _ in 0..15 { peat.shrink() }
  expect (along_ditch(peat, clay), along_ditch(clay, peat)) == (0, 3)
}

test "a bank holds a flood back until it's overtopped" {
  low = Plot(:field, -200, 0, 40)
  expect over_bank(Plot(:field, -100, 0, 110), low) == 0
  expect over_bank(Plot(:field, -100, 0, 125), low) == 5
}

test "the gate lets out what stands above the sea, up to 90 units" {
  basin = Plot(:gate_basin, -20, 0, 400)
  expect basin.level() == 0
  expect [1, 0, -1, -10, -70].map(sea => through_gate(basin, sea)) == [0, 0, 4, 40, 90]
}

import ./weather

test "Molenwaard is laid out as it was surveyed" {
  polder = District.molenwaard.polder()
  expect polder.plots[2].kind == :town and polder.plots[6].kind == :basin
  expect polder.plots[20].ground() == -184 and polder.plots[20].peat() == 176
  expect polder.plots[11].peat() == 0
  expect polder.has_ditch(2, 3) and not polder.has_ditch(3, 4)
}

test "each district starts moist, with one town, and with its mills out of the wind" {
  for district in District.all {
    polder = district.polder()
    expect polder.plots[1..].all(plot => plot.wetness() == :moist)
    expect polder.plots.count(plot => plot.kind == :town) == 1
    for mill in polder.borders.filter_map(border => border.mill()) {
      expect mill.power(weather.at(district.seed, 0).wind) == 0
    }
  }
}

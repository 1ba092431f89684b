const breeze = Wind { from: :west, force: 3 }
const fair = Weather { wind: breeze, rain: 0, sea: 0 }
const west_mill = Works.mill(Mill { facing: :west, aim: :west })

// The gate basin's water stands at -50, and each field's is 40 cm under its ground.
fn flat(ground: Int) -> Polder {
  Polder([Plot(:gate_basin, -20, 0, 200)] + List.filled(20, Plot(:field, ground, 50, 40)))
}

fn pass_hours(edit polder: Polder, hours: Int, weather: Weather) {
  for _ in 0..hours { _ = polder.pass_hour(weather) }
}

test "rain falls on 24 fields' worth of land, and the sea seeps in at high tide" {
  var polder = flat(-100)
  pass_hours(edit polder, 1, Weather { wind: breeze, rain: 2, sea: 70 })
  expect polder.ledger == Ledger { opening: 1000, rain: 48 }
  pass_hours(edit polder, 1, Weather { ..fair, sea: 70, is_high_tide: true })
  expect polder.ledger == Ledger { opening: 1000, rain: 48, seepage: 20 }
  expect polder.stored() == 1068
}

test "the gate drains its basin to the level of the sea, and no further" {
  var polder = flat(-100)
  pass_hours(edit polder, 3, Weather { ..fair, sea: -60 })
  expect polder.ledger.discharge == 40 and polder.plots[0].level() == -60
}

test "a mill moves its water from one plot to the other" {
  var polder = flat(-60)
  polder.place(1, 0, west_mill)
  expect polder.pass_hour(fair)[0] == Crossing { run: 0, lift: 50, work: :lifting(12) }
  expect polder.plots[1].water == 28 and polder.plots[0].water == 212
}

test "a lift that stalls one mill is made by two, with a basin between them" {
  var polder = flat(-130)
  polder.make_basin(1)
  polder.place(1, 0, west_mill)
  expect polder.pass_hour(fair)[0].work == :stalled
  polder.place(2, 1, west_mill)
  pass_hours(edit polder, 20, Weather { ..fair, sea: -50 })

  // Of the 80 units in the two plots, the basin keeps the 59 that lie over a meter down.
  expect polder.plots[2].water == 0 and polder.plots[1].water == 59

  // The gate lets out whole centimeters of four units, so one of the other 21 stays behind it.
  expect polder.ledger.discharge == 20 and polder.plots[0].water == 201
}

test "a ditch brings a neighbor's water to the mill, and a bank doesn't" {
  var polder = flat(-60)
  polder.place(1, 0, west_mill)
  polder.place(1, 2, :ditch)
  crossings = polder.pass_hour(fair)
  expect crossings.filter(crossing => crossing.run != 0)
    == [Crossing { run: -4, lift: 12, work: none }]
  expect polder.plots[2].water == 36 and polder.plots[6].water == 40
}

test "a new basin closes its own ditches only" {
  var polder = flat(-60)
  polder.place(1, 2, :ditch)
  polder.place(2, 3, :ditch)
  polder.make_basin(1)
  expect polder.borders.filter(border => border.works == :ditch).map(border => border.from) == [2]
}

test "a parched town sinks as a field does, where clay, basins and moist peat don't" {
  plots: List<Plot> = [
    Plot(:gate_basin, -20, 50, 0),
    Plot(:field, -60, 50, 24),
    Plot(:town, -60, 50, 24),
    Plot(:field, -60, 0, 24),
    Plot(:basin, -60, 50, 24),
    Plot(:town, -60, 50, 25),
  ]
  var polder = Polder(plots + List.filled(15, Plot(:field, -60, 50, 0)))
  polder.shrink_dry_peat()
  expect polder.plots[..6].map(plot => plot.ground()) == [-20, -61, -61, -60, -60, -60]
  expect polder.plots[6..].all(plot => plot.ground() == -61)
}

test "nothing crosses at a stalled mill, in either direction" {
  step = each(101, 161, 400)

  // The field's water starts at 40 cm under its ground, and the gate basin's is at -50.
  var polder = flat(-10 - step)
  polder.place(1, 0, west_mill)
  expect polder.pass_hour(fair)[0] == Crossing { run: 0, lift: step, work: :stalled }
  expect polder.plots == flat(-10 - step).plots
}

test "a mill that stands still holds water back as a bank does" {
  (water, spill) = each((110, 0), (125, 5))
  var polder =
    Polder([Plot(:gate_basin, -20, 0, 200)] + List.filled(20, Plot(:field, 50, 50, water)))
  polder.place(1, 0, :mill(Mill { facing: :west, aim: :west, setting: :braked }))
  crossing = polder.pass_hour(fair)[0]
  expect crossing.work == :braked and crossing.run == spill
}

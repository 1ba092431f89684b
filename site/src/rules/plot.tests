fn field(water: Size, peat: Size = 2) -> Plot { Plot(:field, -100, peat, water) }

fn sown(crop: Crop, water: Size) -> Plot {
  var plot = field(water)
  plot.set_plan(crop)
  plot.sow(20)
  plot
}

test "wetness changes at 25, 61 and 81 units" {
  found = [24, 25, 60, 61, 80, 81].map(water => field(water).wetness())
  expect found == [:parched, :moist, :moist, :soggy, :soggy, :flooded]
}

test "it takes four units to raise the gate basin by a centimeter" {
  expect field(40).level() == -140
  expect Plot(:gate_basin, -100, 0, 43).level() == -170
}

test "parched peat shrinks until it's gone, and wetting it doesn't bring it back" {
  var plot = field(10)
  for _ in 0..5 { plot.shrink() }
  expect plot.ground() == -102 and plot.peat() == 0
  plot.fill(60)
  plot.shrink()
  expect plot.ground() == -102
}

fn sacks_in_a_year(take plot: Plot) -> Int {
  for _ in 0..96 { plot.grow() }
  plot.sacks()
}

test "drier fields yield more, and a town yields nothing" {
  expect [10, 40, 70, 90].map(water => sacks_in_a_year(field(water))) == [20, 12, 4, 0]
  expect sacks_in_a_year(Plot(:town, -100, 0, 40)) == 0
}

test "hay likes it soggy, and tulips like it dry" {
  (crop, sacks) = each((Crop.hay, [4, 8, 16, 4]), (Crop.tulips, [32, 20, 0, 0]))
  expect [10, 40, 70, 90].map(water => sacks_in_a_year(sown(crop, water))) == sacks
}

test "soggy tulips can recover, but drowned ones can't until the next year" {
  (flood, growth) = each((30, 47), (50, 0))
  var plot = sown(:tulips, 40)
  for _ in 0..10 { plot.grow() }
  plot.fill(flood)
  plot.grow()
  plot.drain(flood)
  plot.grow()
  expect plot.tulips == growth and plot.is_drowned() == (growth == 0)
  plot.clear_crop()
  expect sacks_in_a_year(plot) == 20
}

test "a flood rots what has grown" {
  var plot = field(40)
  for _ in 0..48 { plot.grow() }
  plot.fill(50)
  for _ in 0..12 { plot.grow() }
  expect plot.sacks() == 4
}

test "deeper land takes more seepage, and land above the sea takes none" {
  expect [-200, 9, 10, 160].map(sea => field(40).seepage(sea)) == [0, 0, 1, 2]
}

import random
import ./grid { gate_basin }
import ./mill { Mill, Setting }
import ./plot { Kind, Plot }
import ./sinking_model { culprits, sinking_plots }

// The first plots of row A, with a ditch along them. All the other land is moist.
fn ditched_row(row: [Plot]) -> Polder {
  others = List.filled(20 - row.size, Plot(:field, -60, 100, 45))
  var polder = Polder([Plot(:gate_basin, -20, 0, 200)] + row + others)
  for id in 1..row.size { polder.place(id, id + 1, :ditch) }
  polder
}

fn peat(ground: Int, water: Size) -> Plot { Plot(:field, ground, 100, water) }

fn mill_at(setting: Setting) -> Mill { Mill { facing: :west, aim: :west, setting } }

test "a mill at Full comes before a dam, however far along the ditches it stands" {
  var polder = ditched_row([peat(-90, 40), peat(-80, 40), peat(-50, 24)])
  polder.place(1, gate_basin, :mill(mill_at(:full)))
  expect warning(polder) == Warning { plots: [3], cure: :set_gentle(1, gate_basin) }
  polder.place(1, 2, :bank)
  expect warning(polder) == Warning { plots: [3], cure: :dam(3, 2) }
}

test "the dam goes where the water leaves the parched land, even if that's clay" {
  polder = ditched_row([peat(-50, 10), Plot(:field, -60, 0, 10), peat(-120, 25)])
  expect warning(polder) == Warning { plots: [1], cure: :dam(2, 3) }
}

test "a ditch isn't blamed if the water beyond it stands as high" {
  expect warning(ditched_row([peat(-50, 20), peat(-60, 30)]))?.cure == :wait
  expect warning(ditched_row([peat(-50, 20), peat(-60, 29)]))?.cure == :dam(1, 2)
}

test "a ditch into a basin is blamed, however empty a mill keeps the basin" {
  var polder = ditched_row([Plot(:basin, -90, 100, 0), peat(-60, 10)])
  polder.place(1, gate_basin, :mill(mill_at(:full)))
  expect warning(polder) == Warning { plots: [2], cure: :dam(2, 1) }
}

// Any land, with any ditches and mills on it. Its heights are few, so that levels often tie.
fn random_polder(seed: Int) -> Polder {
  var dice = random.new(seed)
  var plots: List<Plot> = [Plot(:gate_basin, -20, 0, dice.below(100))]
  dry_plots = dice.below(8)
  for _ in 0..20 {
    kind = [Kind.field, :field, :town, :basin][dice.below(4)]
    water = dice.below(2) + (if dice.below(20) < dry_plots { 23 } else { 25 })
    plots.push(Plot(kind, -20 - dice.below(4), dice.below(3), water))
  }

  var polder = Polder(plots)
  for (a, b) in grid.neighbors {
    (from, to) = if dice.below(2) == 0 { (a, b) } else { (b, a) }
    roll = dice.below(10)
    if roll < 4 {
      polder.place(from, to, :ditch)
    } else if roll < 7 and polder.plots[to].is_basin() {
      polder.place(from, to, :mill(mill_at(Setting.all[dice.below(3)])))
    }
  }

  polder
}

test "the warning agrees with a slow model, on any land" (seed: u32) {
  for round in 0..20 {
    polder = random_polder(Int(seed) * 20 + round)
    (given, found) = (warning(polder), culprits(polder))
    expect (given?.plots else []) == sinking_plots(polder)
    match given?.cure else :wait {
      :set_gentle(from, to) => expect found.mills.has((from, to))
      :dam(from, to) => expect found.mills.is_empty() and found.ditches.has((from, to))
      :wait => expect found.mills.is_empty() and found.ditches.is_empty()
    }
  }
}

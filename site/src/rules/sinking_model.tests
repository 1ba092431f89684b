// A slow model of the warning on sinking peat. It has its own numbers, and calls none of the code
// that it judges.
import ./grid { PlotId, plot_count }
import ./plot { Plot }
import ./polder { Polder }

fn is_dry_land(plot: Plot) -> Bool { plot.kind is :field | :town and plot.water < 25 }

fn water_level(plot: Plot) -> Int {
  depth = if plot.kind == :gate_basin { plot.water / 4 } else { plot.water }
  plot.first_ground - plot.sunk - 80 + depth
}

pub fn sinking_plots(polder: Polder) -> List<PlotId> {
  var found = List<PlotId>()
  for id, plot in polder.plots {
    if is_dry_land(plot) and plot.sunk < plot.first_peat { found.push(id) }
  }

  found
}

// Plots that are joined by ditches get the same number.
fn groups(polder: Polder) -> List<Int> {
  var group = List.filled_by(plot_count, id => Int(id))
  for border in polder.borders {
    if border.works != :ditch { continue }
    (kept, merged) = (group[border.from], group[border.to])
    group = group.map(number => if number == merged { kept } else { number })
  }

  group
}

// The mills that could be set to Gentle and the ditches that could be dammed, each as the plot that
// loses water and the plot that gains it.
pub data Culprits { mills: List<(PlotId, PlotId)> = [], ditches: List<(PlotId, PlotId)> = [] }

pub fn culprits(polder: Polder) -> Culprits {
  (group, sinking) = (groups(polder), sinking_plots(polder))
  var found = Culprits {}
  for border in polder.borders {
    if not sinking.any(id => group[id] == group[border.from]) { continue }
    is_from_land = polder.plots[border.from].kind is :field | :town
    if border.works is :mill(mill) and mill.setting == :full and is_from_land {
      found.mills.push((border.from, border.to))
    }

    if border.works != :ditch { continue }
    for (from, to) in [(border.from, border.to), (border.to, border.from)] {
      (upper, lower) = (polder.plots[from], polder.plots[to])
      if is_dry_land(upper) and not is_dry_land(lower) and water_level(lower) < water_level(upper) {
        found.ditches.push((from, to))
      }
    }
  }

  found
}

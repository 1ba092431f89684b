// Which peat is sinking, and what the player can do about it.
import ./grid { PlotId }
import ./plot { shrinkage }
import ./polder { Polder }

// The mill or the ditch takes water from `from` to `to`.
pub type Cure = set_gentle(from: PlotId, to: PlotId) | dam(from: PlotId, to: PlotId) | wait

pub data Warning { plots: List<PlotId>, cure: Cure }

pub fn warning(polder: Polder) -> Warning? {
  // There's a warning just when peat is sinking, and it's about just that peat.
  claim (result is none) == every plot in polder.plots { shrinkage(plot, plot.water) == 0 }
  claim if result is some(given) {
    every id, plot in polder.plots { given.plots.has(id) == (shrinkage(plot, plot.water) > 0) }
  }

  // The player is never told to do what's already done.
  claim if result is some(given) { is_still_to_do(given.cure, polder) }

  var plots = List<PlotId>()
  for id, plot in polder.plots {
    if plot.is_shrinking() { plots.push(id) }
  }

  if plots.is_empty() { return none }
  Warning { plots, cure: cure_among(with_joined(plots, polder), polder) }
}

spec fn is_still_to_do(cure: Cure, polder: Polder) -> Bool {
  match cure {
    :set_gentle(from, to) => any border in polder.borders {
      (border.from, border.to) == (from, to)
        and border.works is :mill(mill)
        and mill.setting == :full
    }
    :dam(from, to) => any border in polder.borders {
      border.joins(from, to) and border.works == :ditch
    }
    :wait => true
  }
}

// These plots, and all that a ditch or a run of ditches joins to them.
fn with_joined(plots: [PlotId], polder: Polder) -> List<PlotId> {
  var found: List<PlotId> = plots, unvisited: List<PlotId> = plots
  while unvisited.pop() is some(id) {
    for border in polder.borders {
      if border.works == :ditch and border.source_for(id) is some(other) and not found.has(other) {
        found.push(other)
        unvisited.push(other)
      }
    }
  }

  found
}

fn cure_among(joined: [PlotId], polder: Polder) -> Cure {
  plots = polder.plots
  for border in polder.borders {
    is_at_full = border.mill()?.setting == :full
    if is_at_full and joined.has(border.from) and not plots[border.from].is_basin() {
      return :set_gentle(border.from, border.to)
    }
  }

  for border in polder.borders {
    if border.works != :ditch or not joined.has(border.from) { continue }
    for (from, to) in [(border.from, border.to), (border.to, border.from)] {
      is_downhill = plots[to].level() < plots[from].level()
      if plots[from].is_parched() and not plots[to].is_parched() and is_downhill {
        return :dam(from, to)
      }
    }
  }

  :wait
}

// What most needs the player's attention, apart from sinking peat, which has a warning of its own.
import ./calendar { season_of }
import ./game { Game }
import ./grid { PlotId, gate_basin, plot_count }
import ./plot { shrinkage }
import ./polder { Polder }
import ./weather { lowest_tide }

pub type Advice =
  | turn_mills(count: Int)
  | link_up(List<PlotId>)
  | save_town
  | drain_floods(count: Int)
  | shorten_lift(count: Int)
  | prepare_for_storm
  | only_sinking
  | all_is_well

pub fn most_pressing(game: Game) -> Advice {
  // All is never well while peat is sinking.
  claim if result == :all_is_well {
    every plot in game.polder.plots { shrinkage(plot, plot.water) == 0 }
  }

  polder = game.polder
  unturned = game.mills_to_turn()
  if unturned > 0 { return :turn_mills(unturned) }
  cut_off = stranded(polder)
  if not cut_off.is_empty() { return :link_up(cut_off) }
  if polder.is_town_flooded() { return :save_town }
  stalling = game.stalling_mills().size
  if stalling > 0 { return :shorten_lift(stalling) }
  flooded = polder.plots.count(plot => plot.kind == :field and plot.wetness() == :flooded)
  if flooded > 0 { return :drain_floods(flooded) }
  if season_of(game.hour) == :summer { return :prepare_for_storm }
  if polder.plots.any(plot => plot.is_shrinking()) { :only_sinking } else { :all_is_well }
}

// The plots that no path of ditches and mills could drain to the gate. Land has to drain to below
// its ground, and a basin to below its rim.
fn stranded(polder: Polder) -> List<PlotId> {
  lowest = lowest_levels(polder)
  var found = List<PlotId>()
  for id, plot in polder.plots {
    brim = if plot.is_basin() { plot.rim() } else { plot.ground() }
    if lowest[id] >= brim { found.push(id) }
  }

  found
}

// How far each plot's water could be let down. A mill can empty its plot, unless it stalls, which
// has its own advice. A ditch only brings the water down to the level beyond it.
fn lowest_levels(polder: Polder) -> List<Int> {
  var lowest = List.filled(plot_count, Int.max_value()), outlets: List<PlotId> = [gate_basin]
  lowest[gate_basin] = lowest_tide
  while outlets.pop() is some(outlet) {
    for border in polder.borders {
      source = border.source_for(outlet) else continue
      bed = polder.plots[source].bed()
      level = if border.works == :ditch { max(bed, lowest[outlet]) } else { bed }
      if source != gate_basin and level < lowest[source] {
        lowest[source] = level
        outlets.push(source)
      }
    }
  }

  lowest
}

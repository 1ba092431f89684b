// What most needs the player's attention.
import ./calendar { season_of }
import ./game { Game }
import ./grid { PlotId, gate_basin, plot_count }
import ./polder { Polder }

pub type Advice =
  | turn_mills(count: Int)
  | link_up(List<PlotId>)
  | save_town
  | drain_floods(count: Int)
  | ease_off(count: Int)
  | shorten_lift(count: Int)
  | prepare_for_storm
  | all_is_well

pub fn most_pressing(game: Game) -> Advice {
  polder = game.polder
  unturned = game.mills_to_turn()
  if unturned > 0 { return :turn_mills(unturned) }
  cut_off = stranded(polder)
  if not cut_off.is_empty() { return :link_up(cut_off) }
  if polder.is_town_flooded() { return :save_town }
  shrinking = polder.plots.count(plot => plot.is_shrinking())
  if shrinking > 0 { return :ease_off(shrinking) }
  stalled = game.outlook().count(crossing => crossing.work == :stalled)
  if stalled > 0 { return :shorten_lift(stalled) }
  flooded = polder.plots.count(plot => plot.kind == :field and plot.wetness() == :flooded)
  if flooded > 0 { return :drain_floods(flooded) }
  if season_of(game.hour) == :summer { :prepare_for_storm } else { :all_is_well }
}

// The plots from which no path of ditches and mills leads to the gate.
fn stranded(polder: Polder) -> List<PlotId> {
  var drained: List<PlotId> = [gate_basin], visited = 0
  while visited < drained.size {
    outlet = drained[visited]
    visited += 1
    for border in polder.borders {
      if border.source_for(outlet) is some(source) and not drained.has(source) {
        drained.push(source)
      }
    }
  }

  var rest = List<PlotId>()
  for id in 0..plot_count {
    if not drained.has(id) { rest.push(id) }
  }

  rest
}

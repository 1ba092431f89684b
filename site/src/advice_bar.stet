// The lines over the map that say what to do next, and warn of sinking peat.
import ./controls { Tool }
import ./rules/advice { Advice }
import ./rules/game { Game }
import ./rules/grid { PlotId }
import ./rules/sinking { Warning }
import ./session
import ./words

pub view AdviceBar() {
  <div class="advice-bar" class.prompting={controls.tool is not none}>
    if controls.tool is some(tool) {
      <p id="advice">{prompt(tool, controls.anchor, session.game)}</p>
      <button class="small" on.click={controls.put_tool_away()}>
        if tool is :plan(_) { "Done" } else { "Cancel" }
      </button>
    } else {
      <p id="advice">{counsel(advice.most_pressing(session.game), session.is_playing)}</p>
    }
  </div>
  <div class="warning-bar">
    if sinking.warning(session.polder) is some(warning) { <p id="warning">{warn(warning)}</p> }
  </div>
}

fn prompt(tool: Tool, anchor: PlotId?, game: Game) -> Text {
  match (tool, anchor) {
    (:basin, _) => "Click a field to make it a holding basin. Only Undo makes it a field again."
    (:mill, none) => "Click the plot that the mill will drain."
    (:mill, some(id)) => "Now click the basin beside {grid.name(id)} that it will pour into."
    (:ditch, none) =>
      "Click two neighbors, to dig a ditch between them or to dam the one that's there."
    (:ditch, some(id)) => "Now click a neighbor of {grid.name(id)}."
    (:plan(crop), _) => "Click one field after another to plan {crop.name}. {next_sowing(game)}"
  }
}

fn next_sowing(game: Game) -> Str {
  if not game.has_sowing_left() { return "The last sowing is over." }
  if game.is_between_years() { "Sowing is in the coming hour." } else { "Sowing is next spring." }
}

fn counsel(pressing: Advice, is_playing: Bool) -> Text {
  nudge = if is_playing { "" } else { " Press Play to let the tides run." }
  match pressing {
    :turn_mills(count) =>
      "{count.with_noun("mill is", "mills are")} off the wind. Click a mill to turn it."
    :link_up(plots) => "Water can't reach the gate from {some_names(plots)}. Lift it there with mills, by way of a basin if it's deep."
    :save_town => "The town is under water, and the repairs will come out of the harvest."
    :drain_floods(count) => "{count.with_noun("field is", "fields are")} flooded. More mills would clear the water sooner."
    :shorten_lift(count) => "{count.with_noun("mill is", "mills are")} stalling. Lower the basin above, or split the lift with another basin and mill."
    :prepare_for_storm =>
      "A storm follows the summer. Dry fields have room for its rain, but dry peat sinks."
    :only_sinking => "Only the peat needs watching.{nudge}"
    :all_is_well => "All is well.{nudge}"
  }
}

fn warn(warning: Warning) -> Text {
  cure = match warning.cure {
    :set_gentle(from, to) => "Set the {words.mill_from(from, to)} to Gentle."
    :dam(from, to) => "Dam the {words.ditch_between(from, to)}."
    :wait => "The land has to wait for water to come back."
  }

  "Sinking for good: {some_names(warning.plots)}. {cure}"
}

fn some_names(plots: [PlotId]) -> Text {
  names = plots[..min(3, plots.size)].map(id => grid.name(id)).join(", ")
  if plots.size > 3 { "{names} and {plots.size - 3} more" } else { names }
}

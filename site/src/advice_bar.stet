// A line over the map that says what to do next.
import ./controls { Tool }
import ./rules/advice { Advice }
import ./rules/grid { PlotId }
import ./session

pub view AdviceBar() {
  <div class="advice-bar" class.prompting={controls.tool is not none}>
    if controls.tool is some(tool) {
      <p id="advice">{prompt(tool, controls.anchor)}</p>
      <button class="small" on.click={controls.put_tool_away()}>"Cancel"</button>
    } else {
      <p id="advice">{counsel(advice.most_pressing(session.game), session.is_playing)}</p>
    }
  </div>
}

fn prompt(tool: Tool, anchor: PlotId?) -> Text {
  match (tool, anchor) {
    (:basin, _) => "Click a field to make it a holding basin. It will never grow a crop again."
    (:mill, none) => "Click the plot that the mill will drain."
    (:mill, some(id)) => "Now click the basin beside {grid.name(id)} that it will pour into."
    (:ditch, none) =>
      "Click two neighbors, to dig a ditch between them or to dam the one that's there."
    (:ditch, some(id)) => "Now click a neighbor of {grid.name(id)}."
  }
}

fn counsel(pressing: Advice, is_playing: Bool) -> Text {
  match pressing {
    :turn_mills(count) =>
      "{count.with_noun("mill is", "mills are")} off the wind. Click a mill to turn it."
    :link_up(plots) => "Water can't reach the gate from {some_names(plots)}. Lift it there with mills, by way of a basin if it's deep."
    :save_town => "The town is under water, and the repairs will come out of the harvest."
    :drain_floods(count) => "{count.with_noun("field is", "fields are")} flooded. More mills would clear the water sooner."
    :ease_off(count) => "{count.with_noun("plot is", "plots are")} parched and sinking for good. Set a mill to Gentle to spare the peat."
    :shorten_lift(count) => "{count.with_noun("mill has", "mills have")} stalled. Lower the basin above, or split the lift with another basin and mill."
    :prepare_for_storm =>
      "A storm follows the summer. Dry fields have room for its rain, but dry peat sinks."
    :all_is_well => if is_playing {
      "All is well."
    } else {
      "All is well. Press Play to let the tides run."
    }
  }
}

fn some_names(plots: [PlotId]) -> Text {
  names = plots[..min(3, plots.size)].map(id => grid.name(id)).join(", ")
  if plots.size > 3 { "{names} and {plots.size - 3} more" } else { names }
}

// A line over the map that says what to do next.
import ./controls { Tool }
import ./rules/grid { PlotId }

pub view AdviceBar() {
  <div class="advice-bar" class.prompting={controls.tool is not none}>
    if controls.tool is some(tool) {
      <p id="advice">{prompt(tool, controls.anchor)}</p>
      <button class="small" on.click={controls.put_tool_away()}>"Cancel"</button>
    }
  </div>
}

fn prompt(tool: Tool, anchor: PlotId?) -> Text {
  match (tool, anchor) {
    (:basin, _) => "Click a field to make it a holding basin. It will never grow a crop again."
    (:mill, none) => "Click the plot that the mill will drain."
    (:mill, some(id)) => "Now click the basin beside {grid.name(id)} that it will pour into."
    (:ditch, none) =>
      "Click two neighbors, to dig a ditch between them or to dam the one that's there."
    (:ditch, some(id)) => "Now click a neighbor of {grid.name(id)}."
  }
}

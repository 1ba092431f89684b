// The building tools.
import icons { Icon }
import ./controls { Tool }
import ./session

pub view Toolbar() {
  <div class="toolbar" role="group" aria-label="Build">
    <ToolButton tool={:mill}><Icon name={icons.fan}/></ToolButton>
    <ToolButton tool={:basin}><Icon name={icons.square_square}/></ToolButton>
    <ToolButton tool={:ditch}><Icon name={icons.shovel}/></ToolButton>
  </div>
}

view ToolButton(tool: Tool, children: view()) {
  <button
    aria-pressed={controls.tool == tool}
    disabled={tool.price > session.game.guilders and controls.tool != tool}
    on.click={controls.toggle_tool(tool)}
  >
    children()
    "{tool.label} ƒ{tool.price}"
  </button>
}

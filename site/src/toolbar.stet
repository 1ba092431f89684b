// Undo, the tools for building and for planning crops, and what the plans would cost.
import icons { Icon }
import ./controls { Tool }
import ./plants { CropIcon }
import ./rules/crop { Crop }
import ./session

pub view Toolbar() {
  <div class="toolbar">
    <div role="group" aria-label="Build">
      <button disabled={not session.can_undo} on.click={controls.undo()}>
        <Icon name={icons.undo_2}/>"Undo"
      </button>
      <ToolButton tool={:mill}><Icon name={icons.fan}/></ToolButton>
      <ToolButton tool={:basin}><Icon name={icons.square_square}/></ToolButton>
      <ToolButton tool={:ditch}><Icon name={icons.shovel}/></ToolButton>
    </div>
    <div role="group" aria-label="Plan crops">
      for crop in Crop.all {
        <ToolButton tool={:plan(crop)}><CropIcon crop={crop}/></ToolButton>
      }
    </div>
    if session.game.has_sowing_left() { <SeedBill/> }
  </div>
}

view ToolButton(tool: Tool, children: view()) {
  <button
    aria-pressed={controls.tool == tool}
    disabled={tool.price() > session.game.guilders and controls.tool != tool}
    on.click={controls.toggle_tool(tool)}
  >
    children()
    {tool.label()}
  </button>
}

view SeedBill() {
  live cost = session.polder.cost_of_plans()
  live is_too_much = @cost > session.game.guilders

  <p id="seed-bill" class.too-much={@is_too_much}>
    "Plans cost ƒ{@cost}"
    if @is_too_much { ", more than the purse" }
  </p>
}

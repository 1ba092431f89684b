// The writing on the map. It's drawn over all the mills, so that they can't hide it.
import ../controls
import ../drawing { Spot, line }
import ../plants { Plants }
import ../rules/grid { PlotId, plot_count }
import ../session
import ../words
import ./layout
import ./markers { Flag }

pub view Labels() {
  <MillFlags/>
  for id in 1..plot_count { <PlanMark id={id}/> }
  for id in 0..plot_count { <PlotName id={id}/> }
  <GateNameReach/>
}

// Names let clicks through to their plots, but the gate basin is narrower than its name.
view GateNameReach() {
  area = layout.name_area(session.polder, grid.gate_basin)

  <rect
    class="name-reach"
    role="presentation"
    x={area.middle.x - area.across}
    y={area.middle.y - area.down}
    width={2.0 * area.across}
    height={2.0 * area.down}
    on.click={controls.click_plot(grid.gate_basin)}
  />
}

view PlotName(id: PlotId) {
  live plot = session.polder.plots[id]

  // The plot's button already gives its name to a screen reader.
  <text
    id="name-{id}"
    class="plot-name"
    class.sinking={@plot.is_shrinking()}
    aria-hidden="true"
    y="6"
    transform={layout.name_area(session.polder, id).middle.translate()}
  >
    {layout.name_of(id, @plot)}
  </text>
}

view PlanMark(id: PlotId) {
  area = layout.mark_area(session.polder, id) else return
  plan = session.polder.plots[id].plan

  <g
    id="plan-{id}"
    class="plan-mark"
    role="img"
    aria-label="{plan.label} planned for {grid.name(id)}"
    transform={area.middle.translate()}
  >
    <rect
      x={-area.across}
      y={-area.down}
      width={2.0 * area.across}
      height={2.0 * area.down}
      rx="8"
    />
    <path class="arrow" d="M-16 0h9m-4-4l4 4-4 4"/>
    <Plants crop={plan} feet={[Spot { x: 7.0, y: 10.0 }]} size={0.9}/>
  </g>
}

fn needs_turning(index: Int) -> Bool {
  session.polder.borders[index].needs_turning(session.weather.wind)
}

// A flag may have had to stand aside, so a line ties it to its mill.
view MillFlags() {
  live flagged = List
    .filled_by(session.polder.borders.size, index => index)
    .filter(index => needs_turning(index) or session.stalling_mills.has(index))
  live spots = layout.flag_spots(session.polder, @flagged)

  for turn, index in @flagged key index {
    foot = layout.foot_of(session.polder, session.polder.borders[index])
    <path class="tether" d={line([foot, @spots[turn]])}/>
  }
  for turn, index in @flagged key index {
    <g
      class="mill-flag"
      role="presentation"
      data-mill={words.mill_name(session.polder.borders[index])}
      transform={@spots[turn].translate()}
      on.click={controls.click_mill(index)}
    >
      if needs_turning(index) {
        <Flag text="Turn me" tone="warning"/>
      } else {
        <Flag text="Stalling" tone="danger"/>
      }
    </g>
  }
}

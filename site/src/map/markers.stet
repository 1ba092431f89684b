// What's drawn over the land: a button for each plot, and the way that its water runs.
import ../controls
import ../drawing { Spot }
import ../plants { Plants }
import ../rules/border { Border }
import ../rules/grid { PlotId }
import ../rules/mill { lift, max_lift }
import ../session
import ../words
import ./camera

pub view PlotButton(id: PlotId) {
  live plot = session.polder.plots[id]
  live patch = camera.patch_of(id)
  live top = camera.surface(@plot)

  <g
    class="plot-button"
    class.chosen={controls.selection == :plot(id)}
    role="button"
    tabindex="0"
    aria-label={words.plot_name(id, @plot)}
    on.click={controls.click_plot(id)}
    on.keydown.enter={controls.click_plot(id)}
    on.keydown.space.prevent={controls.click_plot(id)}
  >
    <path class="outline" d={@patch.inset(0.02).top(@top)}/>
    if id == grid.gate_basin {
      <text class="plot-name" transform="{camera.spot(-0.36, 3.2, -50).translate()} rotate(-57)">
        "Gate basin"
      </text>
    } else {
      <text
        class="plot-name"
        class.sinking={@plot.is_shrinking()}
        y="6"
        transform={@patch.middle().at(@top).translate()}
      >
        {grid.name(id)}
        if @plot.is_shrinking() { " ▼{@plot.sunk}" }
      </text>
    }
  </g>
}

// Marks a field whose plan isn't the crop that's drawn there.
pub view PlanMark(id: PlotId) {
  plot = session.polder.plots[id]
  if plot.plan == plot.crop { return }

  <g
    id="plan-{id}"
    class="plan-mark"
    role="img"
    aria-label="{plot.plan.label} planned for {grid.name(id)}"
    transform="{camera.patch_of(id).middle().at(plot.ground()).translate()} translate(0 24)"
  >
    <rect x="-21" y="-13" width="42" height="26" rx="8"/>
    <path class="arrow" d="M-16 0h9m-4-4l4 4-4 4"/>
    <Plants crop={plot.plan} feet={[Spot { x: 7.0, y: 10.0 }]} size={0.9}/>
  </g>
}

pub view Current(border: Border, run: Int) {
  (from, to) = if run > 0 { (border.from, border.to) } else { (border.to, border.from) }
  ground = session.polder.plots[border.landward()].ground()

  <g
    class="current"
    data-run="{grid.name(from)} to {grid.name(to)}"
    transform="{camera.between(from, to).flat(ground)} rotate({camera.heading(from, to).degrees()})"
  >
    <path d="M-8 4L0-4l8 8" stroke-width={min(5, 2 + run.abs())}/>
  </g>
}

// Marks a plot that would complete the order that the player has begun.
pub view Offer(id: PlotId) {
  order = controls.order_for(id) else return

  if order is :plan(_, _) or order.refusal(session.polder) is not none { return }

  plots = session.polder.plots
  middle = camera.patch_of(id).middle()

  // The gate basin is long, so its mark goes beside the plot that would drain into it.
  beside = if id == grid.gate_basin { controls.anchor else id } else { id }
  place = camera.Place { ..middle, south: camera.patch_of(beside).middle().south }

  <g
    class="offer"
    role="presentation"
    transform={place.at(camera.surface(plots[id])).translate()}
    on.click={controls.click_plot(id)}
  >
    if order is :build_mill(from, to) {
      needed = max(0, lift(plots[from], plots[to]))
      <Flag text="Lift {needed} cm" tone={if needed > max_lift { "danger" } else { "primary" }}/>
    } else if order is :dig_or_dam(a, b) {
      <Flag text={if session.polder.has_ditch(a, b) { "Dam" } else { "Dig" }} tone="primary"/>
    }
  </g>
}

pub view Flag(text: Str, tone: Literal, drop: Int = 0) {
  half = 9 + text.size * 4

  <g class="flag {tone}" transform="translate(0 {drop})">
    <rect x={-half} y="-11" width={2 * half} height="22" rx="11"/>
    <text y="5">{text}</text>
  </g>
}

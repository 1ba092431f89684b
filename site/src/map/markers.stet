// What's drawn over the land: a button for each plot, and the way that its water runs.
import ../controls
import ../rules/border { Border }
import ../rules/grid { PlotId }
import ../rules/mill { lift, max_lift }
import ../session
import ../words
import ./camera

pub view PlotButton(id: PlotId) {
  live plot = session.polder.plots[id]
  live patch = camera.patch_of(id)
  live top = camera.surface(@plot)

  <g
    class="plot-button"
    class.chosen={controls.selection == :plot(id)}
    role="button"
    tabindex="0"
    aria-label={words.plot_name(id, @plot)}
    on.click={controls.click_plot(id)}
    on.keydown.enter={controls.click_plot(id)}
    on.keydown.space.prevent={controls.click_plot(id)}
  >
    <path class="outline" d={@patch.inset(0.02).top(@top)}/>
  </g>
}

pub view Current(border: Border, run: Int) {
  (from, to) = if run > 0 { (border.from, border.to) } else { (border.to, border.from) }
  ground = session.polder.plots[border.landward()].ground()

  <g
    class="current"
    data-run="{grid.name(from)} to {grid.name(to)}"
    transform="{camera.between(from, to).flat(ground)} rotate({camera.heading(from, to).degrees()})"
  >
    <path d="M-8 4L0-4l8 8" stroke-width={min(5, 2 + run.abs())}/>
  </g>
}

// Marks a plot that would complete the order that the player has begun.
pub view Offer(id: PlotId) {
  order = controls.building_order_for(id) else return

  if order.refusal(session.polder) is not none { return }

  plots = session.polder.plots
  middle = camera.patch_of(id).middle()

  // The gate basin is long, so its mark goes beside the plot that would drain into it.
  beside = if id == grid.gate_basin { controls.anchor else id } else { id }
  place = camera.Place { ..middle, south: camera.patch_of(beside).middle().south }

  <g
    class="offer"
    role="presentation"
    transform={place.at(camera.surface(plots[id])).translate()}
    on.click={controls.click_plot(id)}
  >
    if order is :build_mill(from, to) {
      needed = max(0, lift(plots[from], plots[to]))
      <Flag text="Lift {needed} cm" tone={if needed > max_lift { "danger" } else { "primary" }}/>
    } else if order is :dig_or_dam(a, b) {
      <Flag text={if session.polder.has_ditch(a, b) { "Dam" } else { "Dig" }} tone="primary"/>
    }
  </g>
}

pub view Flag(text: Str, tone: Literal) {
  half = 9 + text.size * 4

  <g class="flag {tone}">
    <rect x={-half} y="-11" width={2 * half} height="22" rx="11"/>
    <text y="5">{text}</text>
  </g>
}

// A plot and a mill, as the cross section shows them.
import ../rules/border { Border }
import ../rules/grid { PlotId }
import ../rules/plot { Plot }
import ../rules/polder { Crossing }
import ../session
import ./scale { Band, Scale, bottom, left_of, plot_width }

pub view PlotSlice(id: PlotId, scale: Scale) {
  live plot = session.polder.plots[id]

  // A basin is dug out down to its bed.
  live top = if @plot.is_basin() { @plot.bed() } else { @plot.ground() }

  <g id="slice-{id}" class="slice {@plot.wetness().name}" transform="translate({left_of(id)} 0)">
    <Band class="clay" scale={scale} high={@top} low={bottom}/>
    <Band class="peat" scale={scale} high={@top} low={min(@top, @plot.ground() - @plot.peat())}/>
    <Band class="lost" scale={scale} high={@plot.first_ground} low={@plot.ground()}/>
    if @plot.is_basin() {
      <Pool plot={@plot} scale={scale}/>
    } else {
      <Dryland plot={@plot} scale={scale}/>
    }
    <text class="fall" x={plot_width / 2} y={scale.y(bottom) - 5.0}>
      {grid.name(id)}
      if @plot.sunk > 0 { " fell {@plot.sunk} cm" }
    </text>
  </g>
}

view Pool(plot: Plot, scale: Scale) {
  <Band class="water" scale={scale} high={plot.level()} low={plot.bed()}/>
  for left in [0, plot_width - 7] {
    <Band
      class="clay"
      scale={scale}
      left={left}
      right={left + 7}
      high={plot.rim()}
      low={plot.bed()}
    />
  }
}

view Dryland(plot: Plot, scale: Scale) {
  <Band class="ring" scale={scale} high={plot.ground()} low={plot.ground() - 8}/>
  <g transform="translate(0 {scale.y(plot.ground())})">
    if plot.kind == :town {
      <path class="brick" d="M22 0v-13h16V0zM42 0v-24h11V0zM57 0v-15h18V0zM80 0v-11h16V0z"/>
      <path
        class="roof"
        d="M20-13l10-9 10 9zM41-24l6.5-15 6.5 15zM55-15l11-10 11 10zM78-11l10-9 10 9z"
      />
    } else {
      <path
        class="stalks {plot.crop.name}"
        d="M20 {-0.4 * F64(plot.sacks() + 2)}h86"
        stroke-width={0.8 * F64(plot.sacks() + 2)}
      />
    }
  </g>
  <Band class="water groundwater" scale={scale} high={plot.level()} low={plot.bed()}/>
}

pub view MillSide(border: Border, crossing: Crossing, scale: Scale) {
  footing = scale.y(session.polder.plots[border.to].rim())

  <g
    class="mill-side"
    class.turning={crossing.work is some(:lifting(_))}
    transform="translate({left_of(border.landward()) - 4} {footing})"
  >
    <path class="timber" d="M-8 0l4-19q4-7 8 0L8 0z"/>
    <g transform="translate(0 -18)">
      <path class="sails" d="M0-17v34h-5V4h5M0-17h5v13H0M-17 0h34v5H4V0M-17 0v-5h13v5"/>
    </g>
    <text class.stalled={crossing.work == :stalled} x="20" y="-4">
      "lift {max(0, crossing.lift)} cm"
    </text>
  </g>
}

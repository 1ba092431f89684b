// A plot's eight years, drawn over the cross section: harvests above, and the sinking ground below.
import ../rules/grid { PlotId }
import ../section/scale { Scale, left_of, plot_width }
import ../session

const baseline = 88
const pixels_per_sack = 4

pub view PlotHistory(id: PlotId, scale: Scale) {
  plot = session.polder.plots[id]
  yields = session.game.harvests.map(harvest => harvest.sacks[id])
  was_farmed = plot.kind == :field or yields.sum() > 0

  <g id="history-{id}" class="history" transform="translate({left_of(id)} 0)">
    for year, harvest in session.game.harvests key year {
      height = harvest.sacks[id] * pixels_per_sack
      <rect class="sheaf" x={15 + year * 12} y={baseline - height} width="10" height={height}/>
      if harvest.sunk[id] < plot.sunk {
        <path
          class="old-ground"
          d="M0 {scale.y(plot.first_ground - harvest.sunk[id])}h{plot_width}"
        />
      }
    }
    <path class="shelf" d="M12 {baseline}h100"/>
    <text x={plot_width / 2} y={baseline + 15}>
      if was_farmed { {yields.sum().with_noun("sack", "sacks")} } else { {plot.kind.label} }
    </text>
    if was_farmed { <Tally id={id} yields={yields}/> }
  </g>
}

// Lies over a plot's bars, and gives their figures to the pointer and the keyboard.
view Tally(id: PlotId, yields: List<Int>) {
  figures = yields.map(sacks => "{sacks}").join(", ")

  <rect
    class="tally"
    x="10"
    y="4"
    width="104"
    height={baseline + 16}
    role="img"
    tabindex="0"
    aria-label="Harvests of {grid.name(id)}"
    data-tip="Sacks from {grid.name(id)}, year by year: {figures}"
  />
}

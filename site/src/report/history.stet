// A plot's eight years, drawn over the cross section: harvests above, and the sinking ground below.
import ../rules/grid { PlotId }
import ../section/scale { Scale, left_of, plot_width }
import ../session

const baseline = 88
const pixels_per_sack = 4

pub view PlotHistory(id: PlotId, scale: Scale) {
  plot = session.polder.plots[id]
  total = session.game.harvests.sum(harvest => harvest.sacks[id])

  <g id="history-{id}" class="history" transform="translate({left_of(id)} 0)">
    for year, harvest in session.game.harvests key year {
      height = harvest.sacks[id] * pixels_per_sack
      <rect
        class="sheaf"
        x={15 + year * 12}
        y={baseline - height}
        width="10"
        height={height}
        data-tip="Year {year + 1}: {harvest.sacks[id].with_noun("sack", "sacks")}"
      />
      if harvest.sunk[id] < plot.sunk {
        <path
          class="old-ground"
          d="M0 {scale.y(plot.first_ground - harvest.sunk[id])}h{plot_width}"
        />
      }
    }
    <path class="shelf" d="M12 {baseline}h100"/>
    <text x={plot_width / 2} y={baseline + 15}>
      if plot.kind == :field or total > 0 {
        {total.with_noun("sack", "sacks")}
      } else {
        {plot.kind.label}
      }
    </text>
  </g>
}

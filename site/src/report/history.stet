// A plot's eight years, drawn over the cross section: harvests above, and the sinking ground below.
import ../rules/crop { Crop }
import ../rules/grid { PlotId }
import ../section/scale { Scale, left_of, plot_width }
import ../session

// There's room above it for 32 sacks, which is the most that tulips can yield.
const baseline = 102
const pixels_per_sack = 3

pub view PlotHistory(id: PlotId, scale: Scale) {
  plot = session.polder.plots[id]
  yields = session.game.harvests.map(harvest => harvest.sacks[id])
  was_farmed = session.game.harvests.any(harvest => session.game.crop_in(harvest, id) is not none)

  <g id="history-{id}" class="history" transform="translate({left_of(id)} 0)">
    for year, harvest in session.game.harvests key year {
      if session.game.crop_in(harvest, id) is some(crop) {
        <Sheaf crop={crop} sacks={harvest.sacks[id]} left={10 + year * 13}/>
      }
      if harvest.sunk[id] < plot.sunk {
        <path
          class="old-ground"
          d="M0 {scale.y(plot.first_ground - harvest.sunk[id])}h{plot_width}"
        />
      }
    }
    <path class="shelf" d="M8 {baseline}h107"/>
    <text class="total" x={plot_width / 2} y={baseline + 15}>
      if was_farmed { {yields.sum().with_noun("sack", "sacks")} } else { {plot.kind.label} }
    </text>
    if was_farmed { <Tally id={id}/> }
  </g>
}

// A bar, with its crop's name running up it.
view Sheaf(crop: Crop, sacks: Int, left: Int) {
  height = sacks * pixels_per_sack

  <rect class="sheaf {crop.name}" x={left} y={baseline - height} width="12" height={height}/>
  <text class="sown" transform="translate({left + 9} {baseline - 3}) rotate(-90)">{crop.name}</text>
}

// Lies over a plot's bars, and gives their figures to the pointer and the keyboard.
view Tally(id: PlotId) {
  figures = session.game.harvests
    .map(harvest => match session.game.crop_in(harvest, id) {
      some(crop) => "{harvest.sacks[id]} {crop.name}"
      none => "none"
    })
    .join(", ")

  <rect
    class="tally"
    x="8"
    y="4"
    width="107"
    height={baseline + 16}
    role="img"
    tabindex="0"
    aria-label="Harvests of {grid.name(id)}"
    data-tip="Sacks from {grid.name(id)}, year by year: {figures}"
  />
}

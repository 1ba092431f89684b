// A cut through one row of plots, from the sea inland. Its heights are all to one scale.
import ../rules/flow
import ../rules/grid { Row }
import ../session
import ../words
import ./scale { Band, Scale, bottom, first_field, wall_foot, width }
import ./slice { MillSide, PlotSlice }

pub view CrossSection(row: Row, scale: Scale, children: view()) {
  <svg
    class="section"
    class.paused={not session.is_running}
    viewBox="0 0 {width} {scale.y(bottom)}"
    role="group"
    aria-label="Cross section of row {grid.row_name(row)}"
  >
    <Shore scale={scale}/>
    for id in grid.plots_in(row) { <PlotSlice id={id} scale={scale}/> }
    for index, border in session.polder.borders key index {
      is_across_row = grid.column_of(border.from) != grid.column_of(border.to)
      if border.works is :mill(_) and is_across_row and grid.row_of(border.landward()) == row {
        <MillSide border={border} crossing={session.outlook[index]} scale={scale}/>
      }
    }
    for meters in -3..=1 {
      <text class="axis" x="34" y={scale.y(meters * 100) + 4.0}>"{meters} m"</text>
    }
    children()
  </svg>
}

view Shore(scale: Scale) {
  live sea = session.weather.sea
  live basin = session.polder.plots[grid.gate_basin]
  live is_open = flow.is_gate_open(@basin, @sea)

  <path class="sea-line" d="M40 {scale.y(@sea)}H{width}"/>
  <g class="sea">
    <Band class="water" scale={scale} left={40} right={180} high={@sea} low={-200}/>
  </g>
  <g class="gate_basin">
    <Band
      class="water"
      scale={scale}
      left={180}
      right={first_field}
      high={@basin.level()}
      low={@basin.bed()}
    />
  </g>
  <path
    class="clay"
    d="M40 {scale.y(-200)}H115L165 {scale.y(190)}h25L{wall_foot} {scale.y(@basin.bed())}H{first_field - 8}V{scale.y(@basin.rim())}h8V{scale.y(bottom)}H40z"
  />
  <Band class="sod" scale={scale} left={164} right={191} high={194} low={182}/>
  <Band
    class="water-side"
    scale={scale}
    left={128}
    right={wall_foot - 2}
    high={-72}
    low={@basin.bed()}
  />
  <Band
    class="timber door"
    scale={scale}
    left={173}
    right={182}
    high={if @is_open { 30 } else { -20 }}
    low={if @is_open { -50 } else { -100 }}
  />
  <g transform="translate(0 {scale.y(bottom) - 5.0})">
    <text id="sea-level" x="90">"Sea {words.height(@sea)}"</text>
    <text id="gate" x="180">
      if @is_open { "Gate open" } else { "Gate shut" }
    </text>
    <text id="basin-level" x="268">"Basin {words.height(@basin.level())}"</text>
  </g>
}

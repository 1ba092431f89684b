// The fields, the town and the holding basins.
import ../plants { Plants }
import ../rules/grid { PlotId }
import ../rules/plot { Plot }
import ../session
import ./camera { Patch, Place, underside }

pub view Land(id: PlotId) {
  live plot = session.polder.plots[id]
  live patch = camera.patch_of(id)

  <g id="land-{id}" class="land {@plot.kind.name} {@plot.wetness().name}">
    <Earth patch={@patch} ground={@plot.ground()} peat={@plot.peat()}/>
    <g transform={@patch.middle().flat(@plot.ground())}>
      <rect class="turf" x="-50" y="-50" width="100" height="100"/>
      if @plot.kind == :field {
        <path class="soil" d="M-44-44h37v37h-37zM7-44h37v37H7zM-44 7h37v37h-37zM7 7h37v37H7z"/>
      }
      <Ditches id={id}/>
      if not @plot.is_basin() { <Wetness plot={@plot}/> }
    </g>
    if @plot.is_basin() {
      <Basin patch={@patch.inset(0.05)} plot={@plot}/>
    } else if @plot.wetness() == :flooded {
      <g class="flood"><Water patch={@patch} high={@plot.level()} low={@plot.ground()}/></g>
    }
    if @plot.kind == :field { <Crop plot={@plot} middle={@patch.middle()}/> }
    if @plot.kind == :town { <Town middle={@patch.middle()} ground={@plot.ground()}/> }
  </g>
}

pub view Earth(patch: Patch, ground: Int, peat: Int = 0) {
  <path class="clay" d={patch.south_face(ground, underside) + patch.east_face(ground, underside)}/>
  <path
    class="peat"
    d={patch.south_face(ground, ground - peat) + patch.east_face(ground, ground - peat)}
  />
  <path
    class="sod"
    d={patch.south_face(ground, ground - 14) + patch.east_face(ground, ground - 14)}
  />
  <path class="shade" d={patch.east_face(ground, underside)}/>
}

pub view Water(patch: Patch, high: Int, low: Int) {
  <path class="water-side" d={patch.south_face(high, low) + patch.east_face(high, low)}/>
  <path class="water" d={patch.top(high)}/>
}

// Two plants stand in each quarter of a field, and swell as the crop grows.
view Crop(plot: Plot, middle: Place) {
  live feet = [-0.19, 0.33].flat_map(
    south => [-0.36, -0.15, 0.17, 0.38].map(east => camera.spot(east, south, 0))
  )

  <g
    class="crop"
    class.drowned={plot.is_drowned()}
    class.unsown={session.game.is_between_years()}
    transform={middle.at(plot.ground()).translate()}
  >
    <Plants crop={plot.crop} feet={@feet} size={0.85 + F64(min(plot.sacks(), 20)) / 50.0}/>
  </g>
}

view Ditches(id: PlotId) {
  for index, border in session.polder.borders key index {
    if border.works == :ditch and border.touches(id) {
      way = camera.heading(id, if border.from == id { border.to } else { border.from })
      <path
        class="ditch"
        class.reversed={session.polder.is_reversed(border)}
        d="M0 4V-50"
        transform="rotate({way.degrees()})"
      />
    }
  }
}

view Wetness(plot: Plot) {
  if plot.wetness() == :parched {
    <path
      class="cracks"
      d="M-42-30l9-3 7 6 9-5 8 2M-26-27l-2 10 6 6M10 30l9 3 7-7 8 6 9-2M26 26l-3-9 5-7M12-20l10-9 9 2 8-10M-40 18l10 4 4 10 12 3"
    />
  } else if plot.wetness() == :soggy {
    <g class="puddles">
      <ellipse cx="-25" cy="-22" rx="15" ry="10"/>
      <ellipse cx="27" cy="-30" rx="11" ry="8"/>
      <ellipse cx="23" cy="24" rx="16" ry="11"/>
      <ellipse cx="-28" cy="31" rx="10" ry="7"/>
    </g>
  }
}

// The pool spreads up the basin's sloping sides as it fills.
view Basin(patch: Patch, plot: Plot) {
  live top = camera.surface(plot)
  live reach = 39 - plot.room() / 12

  <path
    class="sod"
    d={patch.south_face(@top, plot.ground()) + patch.east_face(@top, plot.ground())}
  />
  <path class="shade" d={patch.east_face(@top, plot.ground())}/>
  <g transform={patch.middle().flat(@top)}>
    <rect class="ring" x="-45" y="-45" width="90" height="90"/>
    <rect class="clay" x="-39" y="-39" width="78" height="78" rx="8"/>
    if plot.water > 0 {
      <rect class="water" x={-@reach} y={-@reach} width={2 * @reach} height={2 * @reach} rx="8"/>
    }
  </g>
}

const houses: [(Int, Int); 6] = [(40, -14), (60, -9), (-58, 12), (-38, 17), (6, 26), (27, 30)]

view Town(middle: Place, ground: Int) {
  <g transform={middle.at(ground).translate()}>
    <g transform="translate(-22 -20)">
      <path class="brick" d="M-9 0v-38l14 3 6-7v38l-6 7z"/>
      <path class="shade" d="M5 3v-38l6-7v38z"/>
      <path class="slate" d="M-11-38L1-72l12 30-8 8z"/>
      <circle class="trim" cx="-2" cy="-27" r="3.5"/>
    </g>
    for index, (x, y) in houses key index {
      <g class="house" transform="translate({x} {y})">
        <path class="roof" d="M0-25l11-13 9 12-11 14z"/>
        <path class="brick" d="M-9-2v-15h3v-5h3v-5h6v6h3v6h3v3l10-13v14L9 2z"/>
        <path class="shade" d="M9-12l10-13v14L9 2z"/>
        <path class="trim" d="M-6-12h4v5h-4zM2-10h4v10H2zM-1.5-21h3v4h-3z"/>
      </g>
    }
  </g>
}

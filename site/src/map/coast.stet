// The sea, the sea wall with its gate, and the gate basin behind it.
import ../drawing { line, polygon }
import ../rules/flow
import ../rules/grid { gate_basin }
import ../session
import ./camera { Patch, Place, spot }
import ./land { Earth, Water }

const sea = Patch { west: -2.3, north: 0.0, east: -0.95, south: 4.0 }
const quay = Patch { west: -0.08, north: 0.0, east: 0.0, south: 4.0 }
const sea_floor = -200
const wall_height = 190

pub view Coast() {
  live basin = session.polder.plots[gate_basin]
  live patch = Patch { ..camera.patch_of(gate_basin), east: quay.west }

  <g class="sea">
    <Earth patch={sea} ground={sea_floor}/>
    <Water patch={sea} high={session.weather.sea} low={sea_floor}/>
    <g class="afloat" transform={spot(0.0, 0.0, session.weather.sea).translate()}>
      <Waves/>
      <Ship/>
    </g>
  </g>
  <Wall foot={@basin.bed()} waterline={@basin.level()}/>
  <g class="gate_basin">
    <Earth patch={@patch} ground={@basin.bed()}/>
    <Water patch={@patch} high={@basin.level()} low={@basin.bed()}/>
  </g>
  <Earth patch={quay} ground={@basin.rim()}/>
  <path class="ring" d={quay.top(@basin.rim())}/>
  <Gate waterline={@basin.level()} is_open={flow.is_gate_open(@basin, session.weather.sea)}/>
}

view Waves() {
  <g class="waves">
    for index in 0..14 {
      at = spot(-2.2 + F64(index * 5 % 7) * 0.09, 0.25 + F64(index) * 0.27, 0)
      <path d="M0 0q6 5 12 0q6 5 12 0q6 5 12 0" transform={at.translate()}/>
    }
  </g>
}

view Ship() {
  <g transform={spot(-1.9, 2.9, 0).translate()}>
    <g class="ship">
      <path class="timber" d="M-22-8q22 5 44-2q-4 13-14 13h-20q-8 0-10-11zM-1-52h2v46h-2z"/>
      <path class="roof" d="M-3-48l-12 6-5 30 17 1z"/>
      <path class="trim" d="M3-46q14 16 17 33l-17 2z"/>
    </g>
  </g>
}

// A strip that runs the length of the wall, between two points of its profile.
fn strip(near: (F64, Int), far: (F64, Int)) -> Text {
  polygon([
    spot(near.0, 0.0, near.1),
    spot(far.0, 0.0, far.1),
    spot(far.0, 4.0, far.1),
    spot(near.0, 4.0, near.1),
  ])
}

view Wall(foot: Int, waterline: Int) {
  outer = (-1.0, wall_height)
  inner = (-0.85, wall_height)
  shoulder = (-0.6, max(50, waterline))
  profile = [
    (-1.35, camera.underside),
    (-1.35, sea_floor),
    outer,
    inner,
    shoulder,
    (-0.6, camera.underside),
  ]

  <path class="stone" d={strip(shoulder, (-0.6, foot))}/>
  <path class="sod" d={strip(inner, shoulder)}/>
  <path class="ring" d={strip(outer, inner)}/>
  <path class="clay" d={polygon(profile.map(((east, height)) => spot(east, 4.0, height)))}/>
  <path
    class="footpath"
    d={line([spot(-0.925, 0.0, wall_height), spot(-0.925, 4.0, wall_height)])}
  />
  for index, south in [0.4, 0.62, 1.1, 2.9, 3.5] key index {
    <g transform={spot(-0.72, south, 115).translate()}>
      <ellipse class="trim" rx="6" ry="4"/>
      <circle class="slate" cx="6" cy="1" r="2.3"/>
    </g>
  }
}

// The gatehouse is drawn in the plane of the wall's inner face, with heights in centimeters.
view Gate(waterline: Int, is_open: Bool) {
  house = Patch { west: -1.02, north: 1.65, east: -0.56, south: 2.35 }

  <g class="gate" class.open={is_open}>
    <path
      class="brick"
      d={polygon([
        spot(-1.02, 2.35, 225),
        spot(-0.56, 2.35, 225),
        spot(-0.56, 2.35, waterline),
        spot(-0.6, 2.35, waterline),
        spot(-0.6, 2.35, 50),
        spot(-0.85, 2.35, wall_height),
        spot(-1.02, 2.35, wall_height),
      ])}
    />
    <path class="brick" d={house.east_face(225, waterline)}/>
    <path class="shade" d={house.east_face(225, waterline)}/>
    <path class="stone" d={house.top(225)}/>
    doorway = Patch { ..house, north: 1.78, south: 2.22 }
    <path class="doorway" d={doorway.east_face(140, waterline)}/>
    <path class="timber door" d={doorway.east_face(140, if is_open { 115 } else { waterline })}/>
    if is_open {
      <g transform={Place { east: -0.3, south: 2.0 }.flat(waterline)}>
        <path class="outflow" d="M-4-14l-12 14 12 14M14-14L2 0l12 14"/>
      </g>
    }
  </g>
}

// The three places that can be played. Each always has the same weather, so scores can be compared.
import json { Json }
import ./grid { PlotId }
import ./mill { Mill }
import ./plot { Kind, Plot }
import ./polder { Polder }

// The goals are the sacks to bring in, and the centimeters that the land may fall on average.
pub table District | label: Str   | seed: Int | guilders: Size | sacks_goal: Int | fall_goal: Int {
  molenwaard       | "Molenwaard" | 1612      | 210            | 1850            | 15
  diepmeer         | "Diepmeer"   | 1635      | 360            | 1700            | 12
  veenhoek         | "Veenhoek"   | 1675      | 350            | 1800            | 10
}

pub District is Json

pub table blurb(district: District) -> Str {
  :molenwaard => "Three mills are already standing. The southern fields need a chain like the one in row B."
  :diepmeer   => "The bed of an old lake, so deep that it takes a chain of three mills."
  :veenhoek   => "Soft peat from wall to wall, with the town in a hollow and no mills at all."
}

// A survey has a line for each row of plots.
// - In `uses`, p is a field on peat, c is one on clay, T is the town and B is a basin.
// - Neighbors that have the same letter in `ditches` are joined by a ditch.
data Survey {
  grounds: [[Int; 5]; 4],
  uses: [Str; 4],
  ditches: [Str; 4],
  mills: List<(PlotId, PlotId)>,
}

const molenwaard = Survey {
  grounds: [
    [-58, -62, -66, -133, -137],
    [-84, -122, -125, -129, -133],
    [-70, -166, -172, -176, -180],
    [-88, -164, -170, -178, -184],
  ],
  uses: ["pTppp", "Bpppp", "cpppp", "ppppp"],
  ditches: ["aaabb", "xbbbb", "dcccc", "dcccc"],
  mills: [(1, 0), (6, 0), (7, 6)],
}

const diepmeer = Survey {
  grounds: [
    [-62, -66, -72, -230, -236],
    [-70, -144, -224, -234, -242],
    [-76, -148, -228, -238, -248],
    [-80, -152, -230, -240, -246],
  ],
  uses: ["cTppp", "ppppp", "ppppc", "pppcc"],
  ditches: ["aaacc", "abccc", "abccc", "abccc"],
  mills: [(1, 0)],
}

const veenhoek = Survey {
  grounds: [
    [-78, -84, -90, -142, -146],
    [-82, -132, -138, -144, -148],
    [-86, -150, -156, -166, -160],
    [-90, -152, -158, -162, -164],
  ],
  uses: ["ppppp", "ppppp", "pppTp", "ppppp"],
  ditches: ["aaabb", "abbbb", "acccc", "acccc"],
  mills: [],
}

// The peat lies on a floor of clay at this height.
const clay_floor = -360

const polders: List<Polder> = District.all.map(district => district.lay_out())

// The district as it is when a game starts.
pub fn District.polder(self) -> read Polder { polders[Int(self)] }

fn District.lay_out(self) -> Polder {
  survey = match self {
    :molenwaard => molenwaard
    :diepmeer => diepmeer
    :veenhoek => veenhoek
  }

  var polder = Polder(List.filled_by(grid.plot_count, id => survey.plot(id)))
  for (a, b) in grid.neighbors {
    if b != grid.gate_basin and letter(survey.ditches, a) == letter(survey.ditches, b) {
      polder.place(a, b, :ditch)
    }
  }

  // The first wind never comes from the east, so a player's first job is to turn the mills.
  for (from, to) in survey.mills {
    if not polder.plots[to].is_basin() { panic("a surveyed mill has to pour into a basin") }
    polder.place(from, to, :mill(Mill { facing: :east, aim: :east }))
  }

  polder
}

fn letter(lines: [Str], id: PlotId) -> u8 { lines[grid.row_of(id)][grid.column_of(id)] }

fn Survey.plot(self, id: PlotId) -> Plot {
  if id == grid.gate_basin { return Plot(:gate_basin, -20, 0, 200) }
  ground = @grounds[grid.row_of(id)][grid.column_of(id)]
  use = letter(@uses, id)
  kind: Kind = match use {
    'T' => :town
    'B' => :basin
    else => :field
  }

  Plot(kind, ground, if use == 'c' { 0 } else { ground - clay_floor }, 45)
}

// Places the land on the map, as seen from the south-southeast. `east` and `south` are counted in
// plots from the first field's far corner, and heights are in centimeters.
import math { pi }
import ../drawing { Spot, polygon }
import ../rules/compass { Point }
import ../rules/grid { PlotId, column_of, gate_basin, row_of }
import ../rules/plot { Plot }

// The land is drawn as a slab that's cut off at this height.
pub const underside = -390

pub data Place { east: F64, south: F64 }

pub fn spot(east: F64, south: F64, height: Int) -> Spot {
  Spot { x: 136.0 * east - 56.0 * south, y: 20.0 * east + 88.0 * south - 0.3 * F64(height) }
}

pub fn Place.at(self, height: Int) -> Spot { spot(@east, @south, height) }

// A transform that lays a flat drawing on the ground here, with 100 of its units to a plot.
pub fn Place.flat(self, height: Int) -> Text {
  "{@at(height).translate()} matrix(1.36 .2 -.56 .88 0 0)"
}

pub data Patch { west: F64, north: F64, east: F64, south: F64 }

pub fn patch_of(id: PlotId) -> Patch {
  if id == gate_basin {
    return Patch { west: -0.6, north: 0.0, east: 0.0, south: 4.0 }
  }

  (west, north) = (F64(column_of(id)), F64(row_of(id)))
  Patch { west, north, east: west + 1.0, south: north + 1.0 }
}

pub fn Patch.middle(self) -> Place {
  Place { east: (@west + @east) / 2.0, south: (@north + @south) / 2.0 }
}

pub fn Patch.inset(self, by: F64) -> Patch {
  Patch { west: @west + by, north: @north + by, east: @east - by, south: @south - by }
}

pub fn Patch.top(self, height: Int) -> Text {
  polygon([
    spot(@west, @north, height), spot(@east, @north, height),
    spot(@east, @south, height), spot(@west, @south, height),
  ])
}

pub fn Patch.south_face(self, high: Int, low: Int) -> Text {
  polygon([
    spot(@west, @south, high),
    spot(@east, @south, high),
    spot(@east, @south, low),
    spot(@west, @south, low),
  ])
}

pub fn Patch.east_face(self, high: Int, low: Int) -> Text {
  polygon([
    spot(@east, @north, high),
    spot(@east, @south, high),
    spot(@east, @south, low),
    spot(@east, @north, low),
  ])
}

// The height at which a plot's top is drawn. A ring dike is drawn lower than it is, so that it
// doesn't hide its water or the fields behind it.
pub fn surface(plot: Plot) -> Int {
  plot.ground() + (if plot.kind == :basin { 36 } else { 0 })
}

// The way from a plot to its neighbor.
pub fn heading(from: PlotId, to: PlotId) -> Point {
  if column_of(to) < column_of(from) { return :west }
  if column_of(to) > column_of(from) { return :east }
  if row_of(to) < row_of(from) { :north } else { :south }
}

// The middle of the border between two neighbors.
pub fn between(a: PlotId, b: PlotId) -> Place {
  // The later plot is never the gate basin, and the border is on its west or north side.
  patch = patch_of(max(a, b))
  if column_of(a) == column_of(b) {
    Place { ..patch.middle(), south: patch.north }
  } else {
    Place { ..patch.middle(), east: patch.west }
  }
}

// A level step toward a point of the compass, of about one pixel.
pub fn step_toward(point: Point) -> Spot {
  angle = F64(point.degrees()) * pi / 180.0
  spot(angle.sin() / 148.0, -angle.cos() / 148.0, 0)
}

expect between(0, 11) == Place { east: 0.0, south: 2.5 }
expect between(7, 2) == Place { east: 1.5, south: 1.0 }

expect [heading(11, 0), heading(1, 2), heading(7, 2), heading(2, 7)]
  == [:west, :east, :north, :south]

// Where things go in a cross section, which is drawn both under the map and, taller, at the end.
import ../rules/grid { PlotId }

pub const width = 940
pub const plot_width = 124
pub const wall_foot = 225
pub const first_field = 320

// The lowest height that's drawn, in centimeters.
pub const bottom = -430

// `top` is the greatest height that's drawn.
pub data Scale { top: Int, pixels_per_meter: Int }

pub fn Scale.length(self, centimeters: Int) -> F64 { F64(centimeters * @pixels_per_meter) / 100.0 }
pub fn Scale.y(self, height: Int) -> F64 { @length(@top - height) }

pub fn left_of(id: PlotId) -> Int { first_field + grid.column_of(id) * plot_width }

pub view Band(scale: Scale, left: Int = 0, right: Int = plot_width, high: Int, low: Int, ...rect) {
  <rect x={left} width={right - left} y={scale.y(high)} height={scale.length(high - low)} .../>
}

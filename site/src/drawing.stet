// Points and paths for SVG.

pub data Spot { x: F64, y: F64 }

pub fn line(spots: [Spot]) -> Text {
  "M" + spots.map(spot => "{spot.x.to_fixed(1)} {spot.y.to_fixed(1)}").join("L")
}

pub fn polygon(spots: [Spot]) -> Text { line(spots) + "Z" }

pub fn Spot.moved(self, right: F64, down: F64) -> Spot { Spot { x: @x + right, y: @y + down } }

pub fn Spot.translate(self) -> Text { "translate({@x.to_fixed(1)} {@y.to_fixed(1)})" }

expect polygon([Spot { x: 1.0, y: 2.0 }, Spot { x: 3.26, y: -4.0 }]) == "M1.0 2.0L3.3 -4.0Z"

// What a field can grow.
import json { Json }
import ./plot { Wetness }

pub const growth_per_sack = 24

// `seed` is the guilders that it costs to sow one field for a year.
pub table Crop | label: Str | seed: Int {
  grain        | "Grain"    | 0
  hay          | "Hay"      | 2
  tulips       | "Tulips"   | 20
}

pub Crop is Json

// What a crop gains in an hour. Dry land grows the most, which is the game's trap. A flood drowns
// tulips outright, which `Plot.grow` sees to.
pub table gain(crop: Crop, wetness: Wetness) -> Int {
  :grain  | :parched => 5
  :grain  | :moist   => 3
  :grain  | :soggy   => 1
  :grain  | :flooded => -4
  :hay    | :parched => 1
  :hay    | :moist   => 2
  :hay    | :soggy   => 4
  :hay    | :flooded => 1
  :tulips | :parched => 8
  :tulips | :moist   => 5
  :tulips | :soggy   => -8
  :tulips | :flooded => 0
}

pub fn Crop.best_gain(self) -> Int {
  claim every wetness: Wetness { gain(self, wetness) <= result }

  gain(self, if self == :hay { :soggy } else { :parched })
}

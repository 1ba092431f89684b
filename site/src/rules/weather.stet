// The weather follows from a seed and the hour alone, so a forecast is never wrong.
import random
import ./calendar { Hour, Season, hours_per_season, hours_per_tide, season_of, year_of }
import ./compass { Point }

pub type Force = Int where 1 <= it <= 5
pub data Wind { from: Point, force: Force }

// `rain` is the units that fall on each plot, and `sea` is in centimeters above mean sea level.
pub data Weather { wind: Wind, rain: u8, sea: Int, is_high_tide: Bool = false }

const tide: [Int; 12] = [70, 60, 35, 0, -35, -60, -70, -60, -35, 0, 35, 60]

pub const lowest_tide = tide.min() else panic("the tide has twelve hours")

pub fn at(seed: Int, hour: Hour) -> Weather {
  sea = tide[hour % hours_per_tide] + surge(hour)
  Weather {
    wind: wind(seed, hour),
    rain: u8(rain(seed, hour)),
    sea,
    is_high_tide: hour % hours_per_tide == 0,
  }
}

pub table force_name(force: Force) -> Str {
  1    => "Light air"
  2    => "Light breeze"
  3    => "Fresh breeze"
  4    => "Strong wind"
  else => "Gale"
}

table usual_wind(season: Season) -> Wind {
  :spring => Wind { from: :southwest, force: 3 }
  :summer => Wind { from: :east, force: 2 }
  :storm  => Wind { from: :west, force: 5 }
  :autumn => Wind { from: :south, force: 3 }
}

// Each season brings a new wind, which may shift by one more point at its second tide.
fn wind(seed: Int, hour: Hour) -> Wind {
  usual = usual_wind(season_of(hour))
  var dice = random.stream(seed, hour / hours_per_season)
  var from = usual.from.turned(dice.below(3) - 1)
  if hour % hours_per_season >= hours_per_tide { from = from.turned(dice.below(3) - 1) }
  Wind { from, force: min(5, usual.force + dice.below(2)) }
}

fn rain(seed: Int, hour: Hour) -> Int {
  // A shower lasts for three hours.
  var dice = random.stream(seed + 1, hour / 3)
  roll = dice.below(8)
  match season_of(hour) {
    :spring => if roll < 4 { 1 } else { 0 }
    :summer => 0
    :storm => 1 + (fury(hour) + roll * 4) / 80
    :autumn => if roll < 1 { 1 } else { 0 }
  }
}

// A storm piles the sea against the wall, which can keep the gate shut through a low tide.
fn surge(hour: Hour) -> Int { min(fury(hour), 50 + 6 * year_of(hour)) }

// A storm builds to its middle and dies away, and each year's is worse than the last.
fn fury(hour: Hour) -> Int {
  if season_of(hour) != :storm { return 0 }
  middle = hours_per_season / 2
  (middle - (hour % hours_per_season - middle).abs()) * (8 + year_of(hour))
}

// The game tells each season as a single day with two tides, so a year takes 96 hours.

pub const hours_per_tide = 12
pub const hours_per_season = 24
pub const hours_per_year = 96
pub const years = 8
pub const last_hour = years * hours_per_year

// The hours that have passed since the game began.
pub type Hour = Int where 0 <= it <= last_hour

pub table Season | label: Str {
  spring         | "Spring"
  summer         | "Summer"
  storm          | "Storm"
  autumn         | "Autumn"
}

// The first year is year 1.
pub fn year_of(hour: Hour) -> Int { hour / hours_per_year + 1 }

pub fn starts_a_year(hour: Hour) -> Bool { hour % hours_per_year == 0 }

pub fn season_of(hour: Hour) -> Season { Season.all[hour % hours_per_year / hours_per_season] }

expect [0, 95, 96, 767].map(hour => year_of(hour)) == [1, 1, 2, 8]

expect [23, 24, 48, 95, 96].map(hour => season_of(hour))
  == [:spring, :summer, :storm, :autumn, :spring]

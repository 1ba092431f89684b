// One piece of land, and the water on it. Heights are whole centimeters above mean sea level, so
// most are negative. A unit of water is one centimeter over one field.
import json { Json }

// A plot's water stands on a bed this far under the ground, which is also how deep its ditches are.
pub const soil_depth = 80

// Peat shrinks while it holds fewer units than this.
pub const safe_water = 25

// `bank` is how far the plot's edge stands above its ground, and `area` is counted in fields.
pub table Kind | label: Str      | bank: Int | area: Int {
  field        | "Field"         | 30        | 1
  town         | "Town"          | 30        | 1
  basin        | "Holding basin" | 120       | 1
  gate_basin   | "Gate basin"    | 60        | 4
}

// `growth` is what a crop gains in an hour. Dry land grows the most, which is the game's trap.
pub table Wetness | label: Str | growth: Int {
  parched         | "Parched"  | 5
  moist           | "Moist"    | 3
  soggy           | "Soggy"    | 1
  flooded         | "Flooded"  | -4
}

const growth_per_sack = 24

pub type Plot {
  pub readonly kind: Kind,
  pub readonly first_ground: Int,
  pub readonly first_peat: Int,
  pub readonly sunk: Int = 0,
  pub readonly water: Int,
  pub readonly growth: Int = 0,
}
  claim @water >= 0
  claim 0 <= @sunk <= @first_peat
  claim if @kind == :field { @growth >= 0 } else { @growth == 0 }

  // Only shrinking changes the height of the ground.
  claim every method {
    @first_ground == old @first_ground and @first_peat == old @first_peat
  }
  claim every method except [shrink] { @sunk == old @sunk }

pub Kind is Json
pub Plot is Json

pub fn Plot.new(kind: Kind, ground: Int, peat: Size, water: Size) -> Plot {
  Plot { kind, first_ground: ground, first_peat: peat, water }
}

pub fn Plot.ground(self) -> Int { @first_ground - @sunk }
pub fn Plot.peat(self) -> Int { @first_peat - @sunk }
pub fn Plot.bed(self) -> Int { @ground() - soil_depth }
pub fn Plot.rim(self) -> Int { @ground() + @kind.bank }
pub fn Plot.level(self) -> Int { @bed() + @water / @kind.area }
pub fn Plot.is_basin(self) -> Bool { @kind is :basin | :gate_basin }
pub fn Plot.sacks(self) -> Int { @growth / growth_per_sack }

// The units that it would take to fill the plot to its rim.
pub fn Plot.room(self) -> Int { max(0, (soil_depth + @kind.bank) * @kind.area - @water) }

pub fn Plot.wetness(self) -> Wetness {
  if @water < safe_water { return :parched }
  if @water <= 60 { return :moist }
  if @water <= soil_depth { :soggy } else { :flooded }
}

// A basin is lined with clay, so its peat doesn't dry out.
pub fn Plot.is_parched(self) -> Bool { not @is_basin() and @wetness() == :parched }

pub fn Plot.is_shrinking(self) -> Bool { @is_parched() and @peat() > 0 }

pub fn Plot.fill(edit self, units: Int) {
  proved require units >= 0

  @water += units
}

pub fn Plot.drain(edit self, units: Int) {
  proved require 0 <= units <= @water

  @water -= units
}

// Whether this is the same land as `first`, which may since have sunk or been made a basin.
pub spec fn Plot.began_as(self, first: Plot) -> Bool {
  @first_ground == first.first_ground
    and @first_peat == first.first_peat
    and (@kind == first.kind or (@kind == :basin and first.kind == :field))
}

// The centimeters that a step of shrinking takes from a plot, if it holds this much water.
pub spec fn shrinkage(plot: Plot, water: Int) -> Int {
  if plot.kind is :field | :town and water < 25 and plot.sunk < plot.first_peat { 1 } else { 0 }
}

pub fn Plot.shrink(edit self) {
  claim @sunk == old @sunk + shrinkage(old self, @water)
  claim @ground() == old @ground() - shrinkage(old self, @water)
  claim identical(self, Plot { ..old self, sunk: @sunk })

  if @is_shrinking() { @sunk += 1 }
}

pub fn Plot.grow(edit self) {
  if @kind == :field { @growth = max(0, @growth + @wetness().growth) }
}

pub fn Plot.clear_crop(edit self) { @growth = 0 }

// The ground and its water stay as they are, and a ring dike goes up round them.
pub fn Plot.make_basin(edit self) {
  @kind = :basin
  @growth = 0
}

// The further a plot's water lies under the sea, the more the sea pushes up into it.
pub fn Plot.seepage(self, sea: Int) -> Int { max(0, sea - @level()) / 150 }

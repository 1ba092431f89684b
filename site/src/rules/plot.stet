// One piece of land, and the water on it. Heights are whole centimeters above mean sea level, so
// most are negative. A unit of water is one centimeter over one field.
import json { Json }
import ./crop { Crop, gain, growth_per_sack }

// A plot's water stands on a bed this far under the ground, which is also how deep its ditches are.
pub const soil_depth = 80

// Peat shrinks while it holds fewer units than this.
pub const safe_water = 25

// `bank` is how far the plot's edge stands above its ground, and `area` is counted in fields.
pub table Kind | label: Str      | bank: Int | area: Int {
  field        | "Field"         | 30        | 1
  town         | "Town"          | 30        | 1
  basin        | "Holding basin" | 120       | 1
  gate_basin   | "Gate basin"    | 60        | 4
}

pub table Wetness | label: Str {
  parched         | "Parched"
  moist           | "Moist"
  soggy           | "Soggy"
  flooded         | "Flooded"
}

pub type Plot {
  pub readonly kind: Kind,
  pub readonly first_ground: Int,
  pub readonly first_peat: Int,
  pub readonly sunk: Int = 0,
  pub readonly water: Int,

  // What was last sown here, and what will be next.
  pub readonly crop: Crop = :grain,
  pub readonly plan: Crop = :grain,

  // A field follows the year's growth of all three crops, so that they can be compared. Only the
  // one that was sown is reaped.
  pub readonly grain: Int = 0,
  pub readonly hay: Int = 0,
  pub readonly tulips: Int = 0,

  // Whether the field has been flooded this year, which is the end of any tulips.
  pub readonly has_flooded: Bool = false,
}
  claim @water >= 0
  claim 0 <= @sunk <= @first_peat
  claim @grain >= 0 and @hay >= 0 and @tulips >= 0
  claim if @has_flooded { @tulips == 0 }

  // Only fields have crops and plans.
  claim if @kind != :field { @is_bare() and @crop == :grain and @plan == :grain }

  // Only shrinking changes the height of the ground.
  claim every method {
    @first_ground == old @first_ground and @first_peat == old @first_peat
  }
  claim every method except [shrink] { @sunk == old @sunk }

pub Kind is Json

// Grain was once the only crop.
pub Plot is Json { grain as "growth" }

pub fn Plot.new(kind: Kind, ground: Int, peat: Size, water: Size) -> Plot {
  Plot { kind, first_ground: ground, first_peat: peat, water }
}

pub fn Plot.ground(self) -> Int { @first_ground - @sunk }
pub fn Plot.peat(self) -> Int { @first_peat - @sunk }
pub fn Plot.bed(self) -> Int { @ground() - soil_depth }
pub fn Plot.rim(self) -> Int { @ground() + @kind.bank }
pub fn Plot.level(self) -> Int { @bed() + @water / @kind.area }
pub fn Plot.is_basin(self) -> Bool { @kind is :basin | :gate_basin }

pub fn Plot.growth_of(self, chosen: Crop) -> Int {
  match chosen {
    :grain => @grain
    :hay => @hay
    :tulips => @tulips
  }
}

pub fn Plot.sacks_of(self, chosen: Crop) -> Int { @growth_of(chosen) / growth_per_sack }
pub fn Plot.sacks(self) -> Int { @sacks_of(@crop) }
pub fn Plot.is_drowned(self) -> Bool { @crop == :tulips and @has_flooded }

pub spec fn Plot.is_bare(self) -> Bool {
  @grain == 0 and @hay == 0 and @tulips == 0 and not @has_flooded
}

// Whether so many hours could have brought this much growth.
pub spec fn Plot.fits_in(self, hours: Int) -> Bool {
  @grain <= hours * Crop.grain.best_gain()
    and @hay <= hours * Crop.hay.best_gain()
    and @tulips <= hours * Crop.tulips.best_gain()
    and (hours > 0 or not @has_flooded)
}

// The units that it would take to fill the plot to its rim.
pub fn Plot.room(self) -> Int { max(0, (soil_depth + @kind.bank) * @kind.area - @water) }

pub fn Plot.wetness(self) -> Wetness {
  if @water < safe_water { return :parched }
  if @water <= 60 { return :moist }
  if @water <= soil_depth { :soggy } else { :flooded }
}

// A basin is lined with clay, so its peat doesn't dry out.
pub fn Plot.is_parched(self) -> Bool { not @is_basin() and @wetness() == :parched }

pub fn Plot.is_shrinking(self) -> Bool { @is_parched() and @peat() > 0 }

pub fn Plot.fill(edit self, units: Int) {
  proved require units >= 0

  @water += units
}

pub fn Plot.drain(edit self, units: Int) {
  proved require 0 <= units <= @water

  @water -= units
}

// Whether this is the same land as `first`, which may since have sunk or been made a basin.
pub spec fn Plot.began_as(self, first: Plot) -> Bool {
  @first_ground == first.first_ground
    and @first_peat == first.first_peat
    and (@kind == first.kind or (@kind == :basin and first.kind == :field))
}

// The plot as it would be if nothing had ever been planned or grown there.
pub spec fn Plot.land(self) -> Plot {
  Plot {
    kind: @kind,
    first_ground: @first_ground,
    first_peat: @first_peat,
    sunk: @sunk,
    water: @water,
  }
}

pub spec fn Plot.has_crop_of(self, other: Plot) -> Bool {
  @crop == other.crop
    and @grain == other.grain
    and @hay == other.hay
    and @tulips == other.tulips
    and @has_flooded == other.has_flooded
}

// The centimeters that a step of shrinking takes from a plot, if it holds this much water.
pub spec fn shrinkage(plot: Plot, water: Int) -> Int {
  if plot.kind is :field | :town and water < 25 and plot.sunk < plot.first_peat { 1 } else { 0 }
}

pub fn Plot.shrink(edit self) {
  claim @sunk == old @sunk + shrinkage(old self, @water)
  claim @ground() == old @ground() - shrinkage(old self, @water)
  claim identical(self, Plot { ..old self, sunk: @sunk })

  if @is_shrinking() { @sunk += 1 }
}

pub fn Plot.set_plan(edit self, chosen: Crop) {
  proved require @kind == :field

  @plan = chosen
}

// Grain's seed is free, so there's always something to sow.
pub fn Plot.sow(edit self, purse: Int) {
  @crop = if @plan.seed <= purse { @plan } else { :grain }
}

pub fn Plot.sow_grain(edit self) { @crop = :grain }

pub fn Plot.grow(edit self) {
  if @kind != :field { return }
  wetness = @wetness()
  if wetness == :flooded { @has_flooded = true }
  @grain = max(0, @grain + gain(:grain, wetness))
  @hay = max(0, @hay + gain(:hay, wetness))
  @tulips = if @has_flooded { 0 } else { max(0, @tulips + gain(:tulips, wetness)) }
}

pub fn Plot.clear_crop(edit self) {
  @grain = 0
  @hay = 0
  @tulips = 0
  @has_flooded = false
}

// The ground and its water stay as they are, and a ring dike goes up round them.
pub fn Plot.make_basin(edit self) {
  @clear_crop()
  @crop = :grain
  @plan = :grain
  @kind = :basin
}

// The ring dike comes down, and the plot gets that field's crop and plan. Its water stays.
pub fn Plot.restore_field(edit self, field: Plot) {
  self = Plot {
    ..field,
    kind: :field,
    first_ground: @first_ground,
    first_peat: @first_peat,
    sunk: @sunk,
    water: @water,
  }
}

// The further a plot's water lies under the sea, the more the sea pushes up into it.
pub fn Plot.seepage(self, sea: Int) -> Int { max(0, sea - @level()) / 150 }

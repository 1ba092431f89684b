// The record of a year: what each field gave, how far the land had sunk, and what floods and seed
// cost.
import json { Json }
import ./calendar { hours_per_year }
import ./crop { Crop, growth_per_sack }
import ./grid { plot_count }
import ./plot { Plot }
import ./polder { Polder }

// In guilders. A sack sells for one.
pub const repairs_per_flooded_hour = 2

pub const most_seed = plot_count * Crop.tulips.seed

// What a field yielded, and what each of the crops would have.
pub data Yield { crop: Crop, grain: Int, hay: Int, tulips: Int }

pub fn Yield.sacks_of(self, chosen: Crop) -> Int {
  match chosen {
    :grain => @grain
    :hay => @hay
    :tulips => @tulips
  }
}

fn yield_of(plot: Plot) -> Yield? {
  if plot.kind != :field { return none }
  Yield {
    crop: plot.crop,
    grain: plot.sacks_of(:grain),
    hay: plot.sacks_of(:hay),
    tulips: plot.sacks_of(:tulips),
  }
}

// A year's record. The lists have an entry for each plot, and `sunk` counts from the game's start.
pub data Harvest {
  sacks: List<Int>,
  sunk: List<Int>,
  flooded_hours: Int,

  // In guilders.
  seed: Int = 0,

  // A plot that wasn't a field has none. For a record with no entries, see before_crops.stet.
  yields: List<Yield?> = [],
} where sacks.size == plot_count and sunk.size == plot_count

pub Yield is Json
pub Harvest is Json

pub fn Harvest.yield_at(self, id: Int) -> Yield? { try @yields.get(id) }

// Repairs to the town come out of the harvest, and can take all of it.
pub fn Harvest.earnings(self) -> Int {
  claim if @fits_in_a_year() { 0 <= result <= @sacks.sum() }

  max(0, @sacks.sum() - @flooded_hours * repairs_per_flooded_hour)
}

pub spec fn Harvest.fits_in_a_year(self) -> Bool {
  0 <= @flooded_hours <= hours_per_year
    and 0 <= @seed <= most_seed
    and every sacks in @sacks { sacks >= 0 }
}

pub spec fn Harvest.agrees_with_yields(self) -> Bool {
  @yields.size == plot_count and every id, sacks in @sacks {
    if @yield_at(id) is some(found) {
      sacks == found.sacks_of(found.crop)
        and could_yield(:grain, found.grain)
        and could_yield(:hay, found.hay)
        and could_yield(:tulips, found.tulips)
    } else {
      sacks == 0
    }
  }
}

pub spec fn could_yield(grown: Crop, sacks: Int) -> Bool {
  0 <= sacks <= hours_per_year * grown.best_gain() / growth_per_sack
}

pub spec fn only_deepens(harvests: [Harvest], plots: [Plot]) -> Bool {
  plots.size == plot_count and every year, harvest in harvests {
    every id, plot in plots {
      earlier = if year == 0 { 0 } else { harvests[year - 1].sunk[id] }
      earlier <= harvest.sunk[id] <= plot.sunk
    }
  }
}

pub fn bring_in(edit polder: Polder, flooded_hours: Int, seed: Int) -> Harvest {
  proved require every plot in polder.plots { plot.fits_in(hours_per_year) }
  proved require 0 <= flooded_hours <= hours_per_year and 0 <= seed <= most_seed
  claim result.fits_in_a_year() and result.agrees_with_yields()
  claim result.flooded_hours == flooded_hours and result.seed == seed
  claim every plot in polder.plots { plot.is_bare() }
  claim every id, was in old polder.plots {
    result.sacks[id] == was.sacks()
      and result.sunk[id] == was.sunk
      and result.yield_at(id) == yield_of(was)
  }

  sunk = polder.plots.map(plot => plot.sunk)
  yields = polder.plots.map(yield_of)
  Harvest { sacks: polder.reap(), sunk, flooded_hours, seed, yields }
}

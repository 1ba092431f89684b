// All that's different about a game that was saved before there was a choice of crops. It's known
// by what its save lacks: `has_old_goal`, this year's `seed_paid` and a harvest's `yields`. The
// rest of the code asks the functions here what those gaps mean.
part of game

// The sacks that were needed while grain was the only crop.
table old_sacks_goal(district: District) -> Int {
  :molenwaard => 1300
  :diepmeer   => 1400
  :veenhoek   => 1450
}

pub fn Game.sacks_goal(self) -> Int {
  if @has_old_goal { old_sacks_goal(@district) } else { @district.sacks_goal }
}

// How this year's sowing stands. A year that began before there were crops never had one.
type Sowing = to_come | paid(seed: Int) | before_crops

fn sowing_of(seed_paid: Int?, hour: Hour) -> Sowing {
  if seed_paid is some(seed) { return :paid(seed) }
  if starts_a_year(hour) { :to_come } else { :before_crops }
}

// Such a year followed only its grain from the start, so it has no true yields to record.
fn bring_in_old_year(edit polder: Polder, flooded_hours: Int) -> Harvest {
  proved require every plot in polder.plots { plot.fits_in(hours_per_year) and plot.crop == :grain }
  proved require 0 <= flooded_hours <= hours_per_year
  claim result.fits_in_a_year() and could_be_old_harvest(result)

  Harvest { ..bring_in(edit polder, flooded_hours, 0), yields: [] }
}

spec fn could_be_old_harvest(harvest: Harvest) -> Bool {
  harvest.yields.is_empty() and every sacks in harvest.sacks { could_yield(:grain, sacks) }
}

// The crop that a harvest took from a plot, or none if it wasn't a field then. An old record has
// only grain, and doesn't say when a basin was made, so there a basin's empty years have no crop.
pub fn Game.crop_in(self, harvest: Harvest, id: PlotId) -> Crop? {
  if not harvest.yields.is_empty() { return harvest.yield_at(id)?.crop }
  if @polder.plots[id].kind == :field or harvest.sacks[id] > 0 { :grain } else { none }
}

import random
import ../rules/district { District }
import ../rules/mill { Mill }
import ../rules/weather { Weather, Wind }

test "no flag covers a name, a plan's mark or another flag, wherever a dozen mills stand" (
  district: District,
  seed: u16,
) {
  set_time_limit(120s)
  var polder = copy district.polder(), dice = random.new(seed)
  for _ in 0..12 {
    (a, b) = grid.neighbors[dice.below(35)]
    (from, to) = if dice.below(2) == 0 { (a, b) } else { (b, a) }
    if polder.plots[to].kind == :field { polder.make_basin(to) }
    if polder.plots[to].is_basin() {
      polder.place(from, to, :mill(Mill { facing: :west, aim: :west }))
    }
  }

  for id, plot in copy polder.plots {
    if plot.kind == :field and dice.below(2) == 0 { polder.set_plan(id, :hay) }
  }

  // A day of pumping leaves some land sinking, which makes its name longer.
  for _ in 0..24 {
    _ = polder.pass_hour(Weather { wind: Wind { from: :west, force: 5 }, rain: 0, sea: -70 })
    polder.shrink_dry_peat()
  }

  flagged = List.filled_by(35, index => index).filter(index => polder.mill_at(index) is not none)
  areas = writing(polder) + flag_spots(polder, flagged).map(spot => flag_area(spot))
  for index, area in areas { expect area.is_clear_of(areas[..index]) }
}

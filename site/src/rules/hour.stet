// The passing of an hour.
//
// The claims here write out README.md's numbers, such as 4, 80 and 96, where the code names
// constants. That's on purpose: if they shared one, a slip in it would change both, and still
// prove.
part of game

const hours_to_sink_a_centimeter = 4

pub fn Game.advance(edit self) {
  spec is_played = not old @is_over()
  claim if is_played { @hour == old @hour + 1 } else { identical(self, old self) }

  // The water keeps the laws, and does what the player was shown.
  claim if is_played {
    laws.is_lawful_hour(old @polder, @polder, old @weather(), old @outlook())
  }

  // No hour makes a basin a field again, or changes a plan.
  claim every id, was in old @polder.plots {
    @polder.plots[id].kind == was.kind and @polder.plots[id].plan == was.plan
  }

  // These rules are spelled out below.
  claim if is_played { sinks_on_time(old self, self) }
  claim if is_played { sows_on_time(old self, self) }
  claim if is_played and not ends_a_year(old self) { grows_on(old self, self) }
  claim if is_played and ends_a_year(old self) { reaps_and_sells(old self, self) }
  claim if is_played and ends_a_year(old self) { records_yields(old self, self) }

  if @is_over() { return }
  sowing = sowing_of(@seed_paid, @hour)
  crossings = @polder.pass_hour(@weather())
  stalls.note(edit @last_stalls, crossings, @hour)
  if sowing == :to_come {
    paid = @polder.sow(@guilders)
    @guilders -= paid
    @seed_paid = paid
  }

  // The prover is shown the sowing here, and the last line carries that to the hour's end.
  spec sown = @polder.plots
  prove if sowing == :to_come { crop_laws.is_fair_sowing(sown, old @guilders) }
  @polder.grow_crops()
  if @polder.is_town_flooded() { @flooded_hours += 1 }
  @hour += 1
  if @hour % hours_to_sink_a_centimeter == 0 { @polder.shrink_dry_peat() }

  // These steps sum up the hour for the prover, before the harvest clears it away.
  prove every id, was in old @polder.plots { crop_laws.has_grown(was, @polder.plots[id]) }
  prove every plot in @polder.plots { plot.fits_in(old @hour % hours_per_year + 1) }
  prove @flooded_hours == old @flooded_hours + flooding(@polder.plots)
  if starts_a_year(@hour) {
    harvest = if sowing is :paid(seed) {
      bring_in(edit @polder, @flooded_hours, seed)
    } else {
      bring_in_old_year(edit @polder, @flooded_hours)
    }

    // These steps restate the harvest in the terms of crop_laws.stet.
    prove every id, was in old @polder.plots {
      harvest.sacks[id] == crop_laws.sacks(was.crop, was, @polder.plots[id])
    }

    prove @seed_paid is none or every id, was in old @polder.plots {
      crop_laws.is_true_yield(harvest.yield_at(id), was, @polder.plots[id])
    }

    @guilders += harvest.earnings()
    @harvests.push(harvest)
    @flooded_hours = 0
    @seed_paid = none
  }

  proof crop_laws.sowing_stands(sown, @polder.plots, old @guilders)
}

// In what follows, `before` and `after` are the game on either side of the hour.

spec fn begins_a_year(before: Game) -> Bool { before.hour % 96 == 0 }
spec fn ends_a_year(before: Game) -> Bool { (before.hour + 1) % 96 == 0 }

// An hour is counted as flooded if it leaves the town under water.
spec fn flooding(plots: [Plot]) -> Int {
  if plots.any(plot => plot.kind == :town and plot.water > 80) { 1 } else { 0 }
}

// Every fourth hour, all the peat that the hour leaves parched sinks, and nothing else does.
spec fn sinks_on_time(before: Game, after: Game) -> Bool {
  every id, was in before.polder.plots {
    now = after.polder.plots[id]
    now.sunk == was.sunk + (if (before.hour + 1) % 4 == 0 { shrinkage(was, now.water) } else { 0 })
  }
}

// A year's first hour sows the fields, and no other changes a crop.
spec fn sows_on_time(before: Game, after: Game) -> Bool {
  if begins_a_year(before) {
    crop_laws.is_fair_sowing(after.polder.plots, before.guilders)
  } else {
    every id, was in before.polder.plots { after.polder.plots[id].crop == was.crop }
  }
}

// Until the harvest, crops grow by the water that each hour leaves, and floods are counted. The
// purse changes only to pay for the sowing.
spec fn grows_on(before: Game, after: Game) -> Bool {
  seed = if begins_a_year(before) { crop_laws.seed_cost(after.polder.plots) } else { 0 }
  after.harvests == before.harvests
    and after.guilders == before.guilders - seed
    and (if begins_a_year(before) {
      after.seed_paid == seed
    } else {
      after.seed_paid == before.seed_paid
    })
    and after.flooded_hours == before.flooded_hours + flooding(after.polder.plots)
    and every id, was in before.polder.plots { crop_laws.has_grown(was, after.polder.plots[id]) }
}

// A year ends with one more harvest in the record. It's of what was sown, and is sold to pay for
// that year's floods.
spec fn reaps_and_sells(before: Game, after: Game) -> Bool {
  harvest = after.harvests.last() else return false
  after.harvests == before.harvests + [harvest]
    and harvest.flooded_hours == before.flooded_hours + flooding(after.polder.plots)
    and after.guilders == before.guilders + max(0, harvest.sacks.sum() - 2 * harvest.flooded_hours)
    and every id, was in before.polder.plots {
      now = after.polder.plots[id]
      harvest.sacks[id] == crop_laws.sacks(was.crop, was, now)
        and harvest.sunk[id] == now.sunk
        and now.is_bare()
    }
}

// A year that began with a sowing records what the seed cost, and what each crop would have given.
// Any other records no comparison.
spec fn records_yields(before: Game, after: Game) -> Bool {
  harvest = after.harvests.last() else return false
  paid = before.seed_paid else return harvest.yields.is_empty()
  harvest.seed == paid and every id, was in before.polder.plots {
    crop_laws.is_true_yield(harvest.yield_at(id), was, after.polder.plots[id])
  }
}

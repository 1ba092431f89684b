// The passing of an hour.
part of game

const hours_to_sink_a_centimeter = 4

pub fn Game.advance(edit self) {
  // The hour that's played keeps the laws, and is the one that the player was shown.
  claim if not old @is_over() {
    laws.is_lawful_hour(old @polder, @polder, old @weather(), old @outlook())
  }

  claim if @polder.ledger.discharge != old @polder.ledger.discharge {
    old @weather().sea < old @polder.plots[gate_basin].level()
  }

  claim if old @is_over() { identical(self, old self) } else { @hour == old @hour + 1 }
  claim every id, was in old @polder.plots { @polder.plots[id].kind == was.kind }

  // Every fourth hour, all the peat that the hour leaves parched sinks, and nothing else does.
  spec is_time_to_sink = not old @is_over() and (old @hour + 1) % 4 == 0
  claim every id, was in old @polder.plots {
    now = @polder.plots[id]
    now.sunk == was.sunk + (if is_time_to_sink { shrinkage(was, now.water) } else { 0 })
  }

  // Seed is paid for in a year's first hour, and in no other.
  spec is_sowing_time = not old @is_over() and old @hour % 96 == 0
  claim every id, was in old @polder.plots { @polder.plots[id].plan == was.plan }
  claim if is_sowing_time {
    crop_laws.is_fair_sowing(@polder.plots, old @guilders)
      and @seed_paid == crop_laws.seed_cost(@polder.plots)
  } else {
    every id, was in old @polder.plots { @polder.plots[id].crop == was.crop }
  }

  // A year ends with one more harvest in the record, which is sold to pay for that year's floods.
  spec is_harvest_time = not old @is_over() and (old @hour + 1) % 96 == 0
  spec year = old @harvests.size
  claim if is_harvest_time {
    harvest = @harvests[year]
    @harvests == old @harvests + [harvest]
      and @guilders == old @guilders + max(0, harvest.sacks.sum() - 2 * harvest.flooded_hours)
      and every id, plot in @polder.plots { harvest.sunk[id] == plot.sunk }
  } else {
    seed = if is_sowing_time { crop_laws.seed_cost(@polder.plots) } else { 0 }
    @harvests == old @harvests and @guilders == old @guilders - seed
  }

  // Crops grow by the water that the hour leaves, and what's reaped is what was sown.
  claim if is_harvest_time {
    every id, was in old @polder.plots {
      now = @polder.plots[id]
      @harvests[year].sacks[id] == crop_laws.sacks(was.crop, was, now) and now.is_bare()
    }
  } else if not old @is_over() {
    every id, was in old @polder.plots { crop_laws.has_grown(was, @polder.plots[id]) }
  }

  // A year that began with a sowing records what the seed cost, and what each crop would have
  // given.
  claim if not is_sowing_time and not is_harvest_time { @seed_paid == old @seed_paid }
  claim if is_harvest_time and old @seed_paid is some(paid) {
    @harvests[year].seed == paid and every id, was in old @polder.plots {
      crop_laws.is_true_yield(@harvests[year].yield_at(id), was, @polder.plots[id])
    }
  }

  claim if is_harvest_time and old @seed_paid is none { @harvests[year].yields.is_empty() }

  // Each hour that leaves the town under water is counted, and no other is.
  claim if not old @is_over() {
    counted = if is_harvest_time { @harvests[year].flooded_hours } else { @flooded_hours }
    counted == old @flooded_hours + (if is_town_under_water(@polder.plots) { 1 } else { 0 })
  }

  // No hour brings in more money than its harvest has sacks.
  claim @guilders - old @guilders
    <= @harvests.sum(harvest => harvest.sacks.sum())
      - old @harvests.sum(harvest => harvest.sacks.sum())

  if @is_over() { return }
  sowing = sowing_of(@seed_paid, @hour)
  crossings = @polder.pass_hour(@weather())
  stalls.note(edit @last_stalls, crossings, @hour)
  if sowing == :to_come {
    paid = @polder.sow(@guilders)
    @guilders -= paid
    @seed_paid = paid
  }

  spec sown = @polder.plots
  prove if is_sowing_time { crop_laws.is_fair_sowing(sown, old @guilders) }
  @polder.grow_crops()
  if @polder.is_town_flooded() { @flooded_hours += 1 }
  @hour += 1
  if @hour % hours_to_sink_a_centimeter == 0 { @polder.shrink_dry_peat() }

  // What the hour has done is summed up before the harvest clears it away.
  prove every id, was in old @polder.plots { crop_laws.has_grown(was, @polder.plots[id]) }
  prove every plot in @polder.plots { plot.fits_in(old @hour % hours_per_year + 1) }
  prove @flooded_hours
    == old @flooded_hours + (if is_town_under_water(@polder.plots) { 1 } else { 0 })
  if starts_a_year(@hour) {
    harvest = if sowing is :paid(seed) {
      bring_in(edit @polder, @flooded_hours, seed)
    } else {
      bring_in_old_year(edit @polder, @flooded_hours)
    }

    prove every id, was in old @polder.plots {
      harvest.sacks[id] == crop_laws.sacks(was.crop, was, @polder.plots[id])
    }

    prove @seed_paid is none or every id, was in old @polder.plots {
      crop_laws.is_true_yield(harvest.yield_at(id), was, @polder.plots[id])
    }

    @guilders += harvest.earnings()
    @harvests.push(harvest)
    @flooded_hours = 0
    @seed_paid = none
  }

  proof crop_laws.sowing_stands(sown, @polder.plots, old @guilders)
}

spec fn is_town_under_water(plots: [Plot]) -> Bool {
  any plot in plots { plot.kind == :town and plot.water > 80 }
}

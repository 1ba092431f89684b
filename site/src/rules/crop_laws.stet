// How crops are sown and how they grow, for the claims in polder.stet and hour.stet. Like
// laws.stet, it never runs. Its rules have their own numbers, and call none of the code that it
// judges.
import ./crop { Crop }
import ./flow
import ./harvest { Yield }
import ./mill { Mill }
import ./plot { Plot }
import ./weather { Wind }

spec fn price(crop: Crop) -> Int {
  match crop {
    :grain => 0
    :hay => 2
    :tulips => 20
  }
}

pub spec fn seed_cost(plots: [Plot]) -> Int { plots.sum(plot => price(plot.crop)) }

// Each field gets its plan if those before it have left enough in the purse, and grain otherwise.
pub spec fn is_fair_sowing(plots: [Plot], purse: Int) -> Bool {
  every id, plot in plots {
    plot.crop
      == (if price(plot.plan) <= purse - seed_cost(plots[..id]) { plot.plan } else { :grain })
  }
}

// Growing, sinking and reaping don't change what was sown, or what it cost.
pub proof fn sowing_stands(sown: [Plot], later: [Plot], purse: Int) {
  require later.size == sown.size
  require every id, plot in sown { later[id].crop == plot.crop and later[id].plan == plot.plan }
  claim seed_cost(later) == seed_cost(sown)
  claim if is_fair_sowing(sown, purse) { is_fair_sowing(later, purse) }
}

spec fn by_water(water: Int, parched: Int, moist: Int, soggy: Int, flooded: Int) -> Int {
  if water < 25 {
    parched
  } else if water <= 60 {
    moist
  } else if water <= 80 {
    soggy
  } else {
    flooded
  }
}

// A crop's growth on this plot after one more hour, which leaves this much water there.
pub spec fn grown(crop: Crop, was: Plot, water: Int) -> Int {
  if was.kind != :field { return 0 }
  match crop {
    :grain => max(0, was.grain + by_water(water, 5, 3, 1, -4))
    :hay => max(0, was.hay + by_water(water, 1, 2, 4, 1))
    :tulips if was.has_flooded or water > 80 => 0
    :tulips => max(0, was.tulips + by_water(water, 8, 5, -8, 0))
  }
}

pub spec fn has_grown(was: Plot, now: Plot) -> Bool {
  now.grain == grown(:grain, was, now.water)
    and now.hay == grown(:hay, was, now.water)
    and now.tulips == grown(:tulips, was, now.water)
    and now.has_flooded == (was.has_flooded or (was.kind == :field and now.water > 80))
}

// `was` and `now` are the plot before and after the year's last hour.
pub spec fn sacks(crop: Crop, was: Plot, now: Plot) -> Int { grown(crop, was, now.water) / 24 }

pub spec fn is_true_yield(given: Yield?, was: Plot, now: Plot) -> Bool {
  found = given else return was.kind != :field
  was.kind == :field
    and found.crop == was.crop
    and found.grain == sacks(:grain, was, now)
    and found.hay == sacks(:hay, was, now)
    and found.tulips == sacks(:tulips, was, now)
}

// laws.stet gives every flow from the land and the water alone, except for how much a mill lifts
// and how much the gate lets out. Crops make no difference to those either.
pub proof fn crops_move_no_water(mill: Mill, source: Plot, target: Plot, wind: Wind, sea: Int) {
  claim mill.work(source, target, wind) == mill.work(source.land(), target.land(), wind)
  claim flow.through_gate(source, sea) == flow.through_gate(source.land(), sea)
}

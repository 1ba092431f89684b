// What water may do in an hour, for the claims in polder.stet and game.stet. None of this runs. It
// has its own numbers and calls none of the code that it judges, so one slip can't change both.
import ./border { Border, Works }
import ./mill { Mill, Work }
import ./plot { Kind, Plot }
import ./polder { Crossing }
import ./weather { Wind }

// A plot's water at some moment of the hour.
pub spec data Pool { kind: Kind, ground: Int, water: Int }

pub spec fn pool_of(plot: Plot) -> Pool {
  Pool { kind: plot.kind, ground: plot.first_ground - plot.sunk, water: plot.water }
}

pub spec fn pools_of(plots: [Plot]) -> [Pool] { plots.map(plot => pool_of(plot)) }

spec fn Pool.area(self) -> Int {
  if @kind == :gate_basin { 4 } else { 1 }
}

spec fn Pool.bed(self) -> Int { @ground - 80 }

spec fn Pool.level(self) -> Int {
  @bed() + (if @kind == :gate_basin { @water / 4 } else { @water })
}

spec fn Pool.rim(self) -> Int {
  match @kind {
    :field | :town => @ground + 30
    :basin => @ground + 120
    :gate_basin => @ground + 60
  }
}

spec fn Pool.room(self) -> Int { (@rim() - @bed()) * @area() - @water }
spec fn Pool.plus(self, units: Int) -> Pool { Pool { ..self, water: @water + units } }

spec fn pumped(work: Work?) -> Int {
  if work is some(:lifting(units)) { units } else { 0 }
}

// A mill stalls just when the lift is over a meter. Otherwise it pumps whenever it can, and even
// its last unit climbs no more than a meter.
spec fn is_fair_work(work: Work?, mill: Mill, source: Pool, target: Pool, wind: Wind) -> Bool {
  if target.level() - source.level() > 100 { return work == :stalled }
  is_sparing = mill.setting == :gentle and source.kind is :field | :town
  most = min(source.water - (if is_sparing { 30 } else { 0 }), target.room())
  is_in_wind = (Int(mill.facing) - Int(wind.from)).abs() is 0 | 1 | 7
  can_pump = mill.setting != :braked and is_in_wind and most > 0
  match work {
    none | some(:stalled) => false
    some(:lifting(units)) => {
      last_climb = target.plus(units - 1).level() - source.plus(1 - units).level()
      can_pump and 0 < units <= most and last_climb <= 100
    }
    else => not can_pump
  }
}

// The height that water has to stand above, to cross a border by itself.
spec fn sill(works: Works, a: Pool, b: Pool) -> Int {
  if works == :ditch { max(a.bed(), b.bed()) } else { max(a.rim(), b.rim()) }
}

// A unit runs for every three centimeters above both the sill and the water on the other side.
spec fn runoff(works: Works, source: Pool, target: Pool) -> Int {
  max(0, source.level() - max(sill(works, source, target), target.level())) / 3
}

// At a border, any mill works first, and then water runs by itself.
pub spec fn is_lawful(crossing: Crossing, works: Works, from: Pool, to: Pool, wind: Wind) -> Bool {
  (drawn, filled) = (from.plus(-pumped(crossing.work)), to.plus(pumped(crossing.work)))
  has_fair_work = match works {
    :mill(mill) => is_fair_work(crossing.work, mill, from, to, wind)
    :bank | :ditch => crossing.work is none
  }

  crossing.lift == to.level() - from.level()
    and has_fair_work
    and crossing.run == runoff(works, drawn, filled) - runoff(works, filled, drawn)
}

// All that a crossing takes from its border's `from` to its `to`.
spec fn carried(crossing: Crossing) -> Int { pumped(crossing.work) + crossing.run }

spec fn added(pools: [Pool], id: Int, units: Int) -> [Pool] {
  pools.with_item_at(id, pools[id].plus(units))
}

pub spec fn after_crossing(pools: [Pool], border: Border, crossing: Crossing) -> [Pool] {
  added(added(pools, border.from, -carried(crossing)), border.to, carried(crossing))
}

// The harm that the law has to rule out, in terms of the water that really changes sides.
pub proof fn only_working_mills_raise_water(
  crossing: Crossing,
  works: Works,
  from: Pool,
  to: Pool,
  wind: Wind,
) {
  require from.water >= 0 and to.water >= 0
  require is_lawful(crossing, works, from, to, wind)

  // Nothing at all goes up a step of over a meter.
  claim if to.level() - from.level() > 100 { carried(crossing) <= 0 }

  // Nothing goes uphill against a mill, or where no mill is pumping.
  claim if carried(crossing) < 0 { to.level() > from.level() }
  claim if carried(crossing) > 0 and crossing.work is not some(:lifting(_)) {
    from.level() > to.level()
  }

  // Without a ditch, water that's below both rims stays put, unless it's pumped.
  claim if works != :ditch
      and pumped(crossing.work) == 0
      and from.level() <= from.rim()
      and to.level() <= to.rim() {
    carried(crossing) == 0
  }
}

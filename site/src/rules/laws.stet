// What water may do in an hour, for the claims in polder.stet and hour.stet. None of this runs. It
// has its own numbers and calls none of the code that it judges, so one slip can't change both.
import ./border { Border, Works }
import ./grid { gate_basin, plot_count }
import ./mill { Mill, Work }
import ./plot { Kind, Plot }
import ./polder { Crossing, Ledger, Polder }
import ./weather { Weather, Wind }

// A plot's water at some moment of the hour.
pub spec data Pool { kind: Kind, ground: Int, water: Int }

pub spec fn pool_of(plot: Plot) -> Pool {
  Pool { kind: plot.kind, ground: plot.first_ground - plot.sunk, water: plot.water }
}

pub spec fn pools_of(plots: [Plot]) -> [Pool] { plots.map(plot => pool_of(plot)) }

spec fn Pool.area(self) -> Int {
  if @kind == :gate_basin { 4 } else { 1 }
}

spec fn Pool.bed(self) -> Int { @ground - 80 }

spec fn Pool.level(self) -> Int {
  @bed() + (if @kind == :gate_basin { @water / 4 } else { @water })
}

spec fn Pool.rim(self) -> Int {
  match @kind {
    :field | :town => @ground + 30
    :basin => @ground + 120
    :gate_basin => @ground + 60
  }
}

spec fn Pool.room(self) -> Int { (@rim() - @bed()) * @area() - @water }
spec fn Pool.plus(self, units: Int) -> Pool { Pool { ..self, water: @water + units } }

spec fn pumped(work: Work?) -> Int {
  if work is some(:lifting(units)) { units } else { 0 }
}

// SPEC.md: A mill stalls just when the lift is over a meter. Otherwise it pumps whenever it can,
// and even its last unit climbs no more than a meter.
pub spec fn is_fair_work(work: Work?, mill: Mill, source: Pool, target: Pool, wind: Wind) -> Bool {
  if target.level() - source.level() > 100 { return work == :stalled }
  is_sparing = mill.setting == :gentle and source.kind is :field | :town
  most = min(source.water - (if is_sparing { 30 } else { 0 }), target.room())
  is_in_wind = (Int(mill.facing) - Int(wind.from)).abs() is 0 | 1 | 7
  can_pump = mill.setting != :braked and is_in_wind and most > 0
  match work {
    none | some(:stalled) => false
    some(:lifting(units)) => {
      last_climb = target.plus(units - 1).level() - source.plus(1 - units).level()
      can_pump and 0 < units <= most and last_climb <= 100
    }
    else => not can_pump
  }
}

// The height that water has to stand above, to cross a border by itself.
spec fn sill(works: Works, a: Pool, b: Pool) -> Int {
  if works == :ditch { max(a.bed(), b.bed()) } else { max(a.rim(), b.rim()) }
}

// A unit runs for every three centimeters above both the sill and the water on the other side.
pub spec fn runoff(works: Works, source: Pool, target: Pool) -> Int {
  max(0, source.level() - max(sill(works, source, target), target.level())) / 3
}

// At a border, any mill works first, and then water runs by itself.
pub spec fn is_lawful(crossing: Crossing, works: Works, from: Pool, to: Pool, wind: Wind) -> Bool {
  (drawn, filled) = (from.plus(-pumped(crossing.work)), to.plus(pumped(crossing.work)))
  has_fair_work = match works {
    :mill(mill) => is_fair_work(crossing.work, mill, from, to, wind)
    :bank | :ditch => crossing.work is none
  }

  crossing.lift == to.level() - from.level()
    and has_fair_work
    and crossing.run == runoff(works, drawn, filled) - runoff(works, filled, drawn)
}

// All that a crossing takes from its border's `from` to its `to`.
spec fn carried(crossing: Crossing) -> Int { pumped(crossing.work) + crossing.run }

spec fn added(pools: [Pool], id: Int, units: Int) -> [Pool] {
  pools.with_item_at(id, pools[id].plus(units))
}

pub spec fn after_crossing(pools: [Pool], border: Border, crossing: Crossing) -> [Pool] {
  added(added(pools, border.from, -carried(crossing)), border.to, carried(crossing))
}

// The borders take their turns in order.
pub spec fn after_crossings(pools: [Pool], borders: [Border], crossings: [Crossing]) -> [Pool] {
  require pools.size == plot_count and crossings.size <= borders.size
  claim result.size == plot_count

  last = crossings.last() else return pools
  turn = crossings.size - 1
  after_crossing(after_crossings(pools, borders, crossings[..turn]), borders[turn], last)
}

// Each crossing is judged by the water as the earlier ones left it.
pub spec fn are_lawful(
  crossings: [Crossing],
  borders: [Border],
  pools: [Pool],
  wind: Wind,
) -> Bool {
  every turn in 0..crossings.size {
    met = after_crossings(pools, borders, crossings[..turn])
    border = borders[turn]
    is_lawful(crossings[turn], border.works, met[border.from], met[border.to], wind)
  }
}

// SPEC.md: The gate lets water out just when the sea is lower, and even the last unit to leave
// stood above the sea.
spec fn is_fair_discharge(units: Int, basin: Pool, sea: Int) -> Bool {
  if sea < basin.level() and basin.water > 0 {
    0 < units <= basin.water and basin.plus(-units).level() >= sea
  } else {
    units == 0
  }
}

pub spec fn Pool.rain(self, weather: Weather) -> Int { weather.rain * @area() }

pub spec fn Pool.seepage(self, weather: Weather) -> Int {
  if weather.is_high_tide { max(0, weather.sea - @level()) / 150 } else { 0 }
}

// Mills may have turned, but nothing has been built, pulled down or set differently.
pub spec fn have_only_turned(was: [Border], now: [Border]) -> Bool {
  now.size == was.size and every index, border in was { unturned(now[index]) == unturned(border) }
}

spec fn unturned(border: Border) -> Border {
  :mill(mill) = border.works else return border
  Border { ..border, works: :mill(Mill { ..mill, facing: :north, aim: :north }) }
}

// The gate opens, the crossings are made, and then rain and seepage come in. That gives every
// plot's water to the unit, so none moves in any other way.
pub spec fn is_lawful_hour(
  was: Polder,
  now: Polder,
  weather: Weather,
  crossings: [Crossing],
) -> Bool {
  discharge = now.ledger.discharge - was.ledger.discharge
  drained = added(pools_of(was.plots), gate_basin, -discharge)
  is_fair_discharge(discharge, pool_of(was.plots[gate_basin]), weather.sea)
    and have_only_turned(was.borders, now.borders)
    and crossings.size == now.borders.size
    and are_lawful(crossings, now.borders, drained, weather.wind)
    and has_taken_in(after_crossings(drained, now.borders, crossings), was.ledger, now, weather)
}

// Each plot gets its rain and its seepage, and the ledger says as much.
pub spec fn has_taken_in(pools: [Pool], ledger: Ledger, now: Polder, weather: Weather) -> Bool {
  now.ledger.rain == ledger.rain + pools.sum(pool => pool.rain(weather))
    and now.ledger.seepage == ledger.seepage + pools.sum(pool => pool.seepage(weather))
    and every id, pool in pools {
      now.plots[id].water == pool.water + pool.rain(weather) + pool.seepage(weather)
    }
}

// The harm that the law has to rule out, in terms of the water that really changes sides.
pub proof fn only_working_mills_raise_water(
  crossing: Crossing,
  works: Works,
  from: Pool,
  to: Pool,
  wind: Wind,
) {
  require from.water >= 0 and to.water >= 0
  require is_lawful(crossing, works, from, to, wind)

  // Nothing at all goes up a step of over a meter.
  claim if to.level() - from.level() > 100 { carried(crossing) <= 0 }

  // Nothing goes uphill against a mill, or where no mill is pumping.
  claim if carried(crossing) < 0 { to.level() > from.level() }
  claim if carried(crossing) > 0 and crossing.work is not some(:lifting(_)) {
    from.level() > to.level()
  }

  // Without a ditch, water that's below both rims stays put, unless it's pumped.
  claim if works != :ditch
      and pumped(crossing.work) == 0
      and from.level() <= from.rim()
      and to.level() <= to.rim() {
    carried(crossing) == 0
  }
}

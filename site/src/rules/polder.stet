// All the land behind the sea wall, with its ditches, its mills and its water.
import json { Json }
import ./border { Border, Works }
import ./crop { Crop }
import ./crop_laws
import ./flow
import ./grid { PlotId, gate_basin, plot_count }
import ./laws { pool_of, pools_of }
import ./mill { Mill, Work, lift }
import ./plot { Plot, shrinkage }
import ./weather { Weather, Wind }

// Every unit that has come or gone. `opening` is the water that was stored at the start.
pub data Ledger { opening: Int, rain: Int = 0, seepage: Int = 0, discharge: Int = 0 }

// What crossed a border in an hour. `run` is the water that ran downhill, and is negative if it ran
// from the border's `to` to its `from`. `lift` is the step that a mill there met when its turn
// came.
pub data Crossing { run: Int, lift: Int, work: Work? }

pub type Polder {
  pub readonly plots: List<Plot>,
  pub readonly borders: List<Border>,
  pub readonly ledger: Ledger,
}
  claim @plots.size == plot_count

  // Each pair of neighbors has its one border, and a mill there pours into a basin.
  claim @borders.size == grid.neighbors.size
  claim every index, pair in grid.neighbors { @borders[index].joins(pair.0, pair.1) }
  claim every border in @borders { border.works is not :mill(_) or @plots[border.to].is_basin() }

  // SPEC.md: All water is accounted for.
  claim @ledger.rain >= 0 and @ledger.seepage >= 0 and @ledger.discharge >= 0
  claim @ledger.opening + @ledger.rain + @ledger.seepage
    == @plots.sum(plot => plot.water) + @ledger.discharge

  // SPEC.md: Sunken land never rises.
  claim every method { nothing_rose(old @plots, @plots) }

  // A game's claims about its crops and its purse rely on these.
  claim every method except [make_basin, restore_field, sow, grow_crops, reap] {
    every id, was in old @plots { @plots[id].has_crop_of(was) }
  }
  claim every method except [make_basin, restore_field, set_plan] {
    every id, was in old @plots { @plots[id].plan == was.plan }
  }
  claim every method except [place] { @mill_count() == old @mill_count() }

pub Ledger is Json
pub Polder is Json

pub spec fn nothing_rose(earlier: [Plot], later: [Plot]) -> Bool {
  earlier.size == later.size and every id in 0..earlier.size {
    later[id].first_ground == earlier[id].first_ground and later[id].sunk >= earlier[id].sunk
  }
}

pub fn Polder.new(take plots: List<Plot>) -> Polder {
  require plots.size == plot_count

  ledger = Ledger { opening: plots.sum(plot => plot.water) }
  Polder { plots, borders: grid.neighbors.map(((from, to)) => Border { from, to }), ledger }
}

pub fn Polder.stored(self) -> Int { @plots.sum(plot => plot.water) }

pub spec fn Polder.mill_count(self) -> Int { @borders.count(border => border.works is :mill(_)) }

pub fn Polder.border_between(self, a: PlotId, b: PlotId) -> Int? {
  claim every index, border in @borders { border.joins(a, b) == (result == index) }

  proof grid.no_pair_is_repeated()
  @borders.find_where(border => border.joins(a, b))
}

pub fn Polder.has_ditch(self, a: PlotId, b: PlotId) -> Bool {
  @borders.any(border => border.joins(a, b) and border.works == :ditch)
}

pub fn Polder.mill_at(self, border: Int) -> Mill? { (try @borders.get(border)).mill() }

pub fn Polder.is_town_flooded(self) -> Bool {
  @plots.any(plot => plot.kind == :town and plot.wetness() == :flooded)
}

// Whether this is a ditch whose upper end has sunk below what was its lower end.
pub fn Polder.is_reversed(self, border: Border) -> Bool {
  a = @plots[border.from]
  b = @plots[border.to]
  border.works == :ditch and (a.first_ground - b.first_ground) * (a.ground() - b.ground()) < 0
}

pub fn Polder.reversed_ditches(self) -> List<Border> {
  @borders.filter(border => @is_reversed(border))
}

// The claims on this and the next two say just what changes, for the proofs of orders and of Undo.
pub fn Polder.place(edit self, from: PlotId, to: PlotId, works: Works) {
  proved require works is not :mill(_) or @plots[to].is_basin()
  claim every index, was in old @borders {
    @borders[index] == (if was.joins(from, to) { Border { from, to, works } } else { was })
  }

  index = @border_between(from, to) else panic("only neighbors have a border")
  @borders[index] = Border { from, to, works }
}

// The basin's ring dike closes the ditches that led to the plot.
pub fn Polder.make_basin(edit self, id: PlotId) {
  claim @plots[id].kind == :basin
  claim every other, was in old @plots { other == id or @plots[other] == was }
  claim @ledger == old @ledger
  claim every index, was in old @borders {
    is_closed = was.touches(id) and was.works == :ditch
    @borders[index] == (if is_closed { Border { ..was, works: :bank } } else { was })
  }

  @plots[id].make_basin()
  for edit border in @borders {
    if border.touches(id) and border.works == :ditch { border.works = :bank }
  }
}

// Makes a basin a field again, and opens the ditches that led to it among the `earlier` borders.
pub fn Polder.restore_field(edit self, id: PlotId, field: Plot, earlier: [Border]) {
  proved require earlier.size == @borders.size
  proved require every index, border in @borders {
    border.works is not :mill(_)
      or (border.to != id and (border.from != id or earlier[index].works != :ditch))
  }

  spec basin = old @plots[id]
  claim @plots[id].kind == :field
    and @plots[id].plan == field.plan
    and @plots[id].has_crop_of(field)
  claim @plots[id].first_peat == basin.first_peat
    and @plots[id].sunk == basin.sunk
    and @plots[id].water == basin.water
  claim every other, was in old @plots { other == id or @plots[other] == was }
  claim @ledger == old @ledger
  claim every index, was in old @borders {
    is_opened = was.touches(id) and earlier[index].works == :ditch
    @borders[index] == (if is_opened { Border { ..was, works: :ditch } } else { was })
  }

  @plots[id].restore_field(field)
  for index, edit border in @borders {
    if border.touches(id) and earlier[index].works == :ditch { border.works = :ditch }
  }
}

// Moves an hour's water, and returns what crossed each border.
pub fn Polder.pass_hour(edit self, weather: Weather) -> List<Crossing> {
  claim laws.is_lawful_hour(old self, self, weather, result)

  // The laws leave open how much the gate lets out. `crops_move_no_water` relies on it being this.
  claim @ledger.discharge
    == old @ledger.discharge + flow.through_gate(old @plots[gate_basin], weather.sea)

  @open_gate(weather.sea)
  @swing_mills(weather.wind)
  crossings = @cross_borders(weather.wind)
  @take_in(weather)
  crossings
}

// From here to `take_in` are the stages of an hour. Their claims are steps in the proof that it's
// lawful, and add no rule unless a comment says so.

fn Polder.open_gate(edit self, sea: Int) {
  units = flow.through_gate(@plots[gate_basin], sea)
  @plots[gate_basin].drain(units)
  @ledger.discharge += units
}

fn Polder.swing_mills(edit self, wind: Wind) {
  claim laws.have_only_turned(old @borders, @borders)

  for edit border in @borders {
    if edit border.works is :mill(mill) { mill.swing(wind) }
  }
}

fn Polder.cross_borders(edit self, wind: Wind) -> List<Crossing> {
  spec pools = pools_of(old @plots)
  claim result.size == @borders.size and laws.are_lawful(result, @borders, pools, wind)
  claim pools_of(@plots) == laws.after_crossings(pools, @borders, result)
  claim @ledger == old @ledger

  var crossings = List<Crossing>()
  for index in 0..@borders.size {
    invariant crossings.size == index and laws.are_lawful(crossings, @borders, pools, wind)
    invariant pools_of(@plots) == laws.after_crossings(pools, @borders, crossings)

    border = @borders[index]
    crossings.push(@cross(border, wind))
  }

  crossings
}

fn Polder.cross(edit self, border: Border, wind: Wind) -> Crossing {
  spec pools = pools_of(old @plots)
  claim laws.is_lawful(result, border.works, pools[border.from], pools[border.to], wind)
  claim pools_of(@plots) == laws.after_crossing(pools, border, result)

  step = lift(@plots[border.from], @plots[border.to])
  var work: Work? = none
  if border.works is :mill(mill) { work = @run_mill(mill, border.from, border.to, wind) }
  Crossing { run: @run_downhill(border), lift: step, work }
}

fn Polder.run_mill(edit self, mill: Mill, from: PlotId, to: PlotId, wind: Wind) -> Work {
  // The laws leave open how much a mill lifts. `crops_move_no_water` relies on it being this.
  claim result == mill.work(old @plots[from], old @plots[to], wind)

  // These restate the laws as steps for `cross`, whose proof is slow and unsteady without them.
  claim laws.is_fair_work(result, mill, pool_of(old @plots[from]), pool_of(old @plots[to]), wind)
  claim from == to or @plots[from].water == old @plots[from].water - result.units()
  claim from == to or @plots[to].water == old @plots[to].water + result.units()

  work = mill.work(@plots[from], @plots[to], wind)
  @move_water(from, to, work.units())
  work
}

fn Polder.run_downhill(edit self, border: Border) -> Int {
  forward = @runoff(border.from, border.to, border.works)
  @move_water(border.from, border.to, forward)
  backward = @runoff(border.to, border.from, border.works)
  @move_water(border.to, border.from, backward)
  forward - backward
}

fn Polder.runoff(self, from: PlotId, to: PlotId, works: Works) -> Int {
  claim result == laws.runoff(works, pool_of(@plots[from]), pool_of(@plots[to]))

  match works {
    :ditch => flow.along_ditch(@plots[from], @plots[to])
    :bank | :mill(_) => flow.over_bank(@plots[from], @plots[to])
  }
}

fn Polder.move_water(edit self, from: PlotId, to: PlotId, units: Int) {
  proved require 0 <= units <= @plots[from].water

  @plots[from].drain(units)
  @plots[to].fill(units)
}

fn Polder.take_in(edit self, weather: Weather) {
  spec pools = pools_of(old @plots)
  claim laws.has_taken_in(pools, old @ledger, self, weather)
  claim @ledger.discharge == old @ledger.discharge and @ledger.opening == old @ledger.opening

  for id in 0..plot_count {
    invariant @ledger.rain == old @ledger.rain + pools[..id].sum(pool => pool.rain(weather))
    invariant @ledger.seepage
      == old @ledger.seepage + pools[..id].sum(pool => pool.seepage(weather))
    invariant every done in 0..id {
      @plots[done].water
        == pools[done].water + pools[done].rain(weather) + pools[done].seepage(weather)
    }

    rain = weather.rain * @plots[id].kind.area
    seepage = if weather.is_high_tide { @plots[id].seepage(weather.sea) } else { 0 }
    @plots[id].fill(rain + seepage)
    @ledger.rain += rain
    @ledger.seepage += seepage
  }
}

// The claims from here on are steps in the proof of `Game.advance`, which states the rules.

pub fn Polder.shrink_dry_peat(edit self) {
  claim every id, was in old @plots { @plots[id].sunk == was.sunk + shrinkage(was, was.water) }
  claim @ledger == old @ledger

  for edit plot in @plots { plot.shrink() }
}

pub fn Polder.set_plan(edit self, id: PlotId, chosen: Crop) {
  proved require @plots[id].kind == :field

  @plots[id].set_plan(chosen)
}

pub fn Polder.cost_of_plans(self) -> Int { @plots.sum(plot => plot.plan.seed) }

// Serves the fields in order, and returns what their seed cost.
pub fn Polder.sow(edit self, purse: Int) -> Int {
  proved require purse >= 0
  claim 0 <= result <= purse and result == crop_laws.seed_cost(@plots)
  claim crop_laws.is_fair_sowing(@plots, purse)

  var spent = 0
  for edit plot in @plots {
    plot.sow(purse - spent)
    spent += plot.crop.seed
  }

  spent
}

pub fn Polder.grow_crops(edit self) {
  claim every id, was in old @plots { crop_laws.has_grown(was, @plots[id]) }
  claim @ledger == old @ledger

  for edit plot in @plots { plot.grow() }
}

// Returns the sacks that came from each plot.
pub fn Polder.reap(edit self) -> List<Int> {
  claim result.size == plot_count
  claim every id, was in old @plots { result[id] == was.sacks() and @plots[id].is_bare() }
  claim @ledger == old @ledger

  sacks = @plots.map(plot => plot.sacks())
  for edit plot in @plots { plot.clear_crop() }
  sacks
}

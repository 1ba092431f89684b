// A game of eight years: what it holds, what's always true of it, and how it takes an order.
import json { Json }
import ./calendar { Hour, hours_per_year, last_hour, starts_a_year }
import ./crop { Crop }
import ./crop_laws
import ./district { District }
import ./grid { PlotId }
import ./harvest { Harvest, Yield, bring_in, could_yield, most_seed, only_deepens }
import ./laws
import ./mill { Mill }
import ./order { Order }
import ./plot { Plot, shrinkage }
import ./polder { Crossing, Polder, nothing_rose }
import ./stalls { LastStalls }
import ./undo_laws
import ./weather { Weather }

part before_crops, hour, take_back

// What the purse would hold if every mill were pulled down.
spec fn worth(guilders: Int, polder: Polder) -> Int {
  guilders + order.salvage * polder.mill_count()
}

// The purse's bound: it and the mills are worth no more than the start and the harvests together.
spec fn could_have_earned(
  guilders: Int,
  polder: Polder,
  district: District,
  harvests: [Harvest],
) -> Bool {
  worth(guilders, polder)
    <= worth(district.guilders, district.polder()) + harvests.sum(harvest => harvest.sacks.sum())
}

// A saved game is loaded only if it meets the claims on this type and on those inside it. So pass
// a claim the fields that it needs, since one that calls a method of the game isn't tested then.
pub type Game {
  pub readonly district: District,
  pub readonly polder: Polder,
  pub readonly guilders: Int,
  pub readonly hour: Hour = 0,
  pub readonly harvests: List<Harvest> = [],

  // The hours that the town has been under water this year.
  pub readonly flooded_hours: Int = 0,

  last_stalls: LastStalls = Map(),

  // These two are kept as saves have them. Read them by `sowing_of` and `sacks_goal`.
  seed_paid: Int? = none,
  has_old_goal: Bool = true,
}
  claim @guilders >= 0
  claim @harvests.size == @hour / hours_per_year

  // The land, and the water that it started with, are the district's own.
  claim every id, plot in @polder.plots { plot.began_as(@district.polder().plots[id]) }
  claim @polder.ledger.opening == @district.polder().ledger.opening

  // Money comes only from harvests, however often mills are built and pulled down.
  claim could_have_earned(@guilders, @polder, @district, @harvests)

  // Floods, crops and sinking all take time.
  claim 0 <= @flooded_hours <= @hour % hours_per_year
  claim every plot in @polder.plots {
    plot.fits_in(@hour % hours_per_year) and plot.sunk <= @hour / hours_to_sink_a_centimeter
  }
  claim every harvest in @harvests {
    harvest.fits_in_a_year() and (harvest.agrees_with_yields() or could_be_old_harvest(harvest))
  }

  // Only grain grows without a sowing.
  claim match sowing_of(@seed_paid, @hour) {
    :to_come => true
    :paid(seed) => 0 <= seed <= most_seed and not starts_a_year(@hour)
    :before_crops => every plot in @polder.plots { plot.crop == :grain }
  }

  // Only a mill that's standing has past stalls, so a new one starts with none.
  claim every border, hour in @last_stalls { @polder.mill_at(border) is not none and hour < @hour }

  // Sunken land never rises, in play or in the record.
  // allow(slow-guard): There are at most eight harvests, of 21 plots.
  claim only_deepens(@harvests, @polder.plots)
  claim every method { nothing_rose(old @polder.plots, @polder.plots) }

  // A game keeps its goal to its end.
  claim every method { @sacks_goal() == old @sacks_goal() }

  // Only the passing of an hour moves water or ground. No order does.
  claim every method except [advance] {
    @polder.ledger == old @polder.ledger and every id, was in old @polder.plots {
      @polder.plots[id].water == was.water and @polder.plots[id].sunk == was.sunk
    }
  }

  // Nor can an order skip an hour, forgive a flood or rewrite a harvest.
  claim every method except [advance] {
    @hour == old @hour
      and @flooded_hours == old @flooded_hours
      and @harvests == old @harvests
      and @seed_paid == old @seed_paid
  }

pub Game is Json

pub fn Game.new(district: District) -> Game {
  Game { district, polder: district.polder(), guilders: district.guilders, has_old_goal: false }
}

pub fn Game.is_over(self) -> Bool { @hour == last_hour }

// Nothing grows from the start of a year until its first hour is played.
pub fn Game.is_between_years(self) -> Bool { starts_a_year(@hour) }

pub fn Game.has_sowing_left(self) -> Bool { @hour <= last_hour - hours_per_year }

pub fn Game.last_yield(self, id: Int) -> Yield? { (try @harvests.last()).yield_at(id) }

pub fn Game.weather(self) -> Weather { weather.at(@district.seed, @hour) }

pub fn Game.mills_to_turn(self) -> Int {
  wind = @weather().wind
  @polder.borders.count(border => border.needs_turning(wind))
}

// The weather from now on, for that many hours or until the game ends.
pub fn Game.forecast(self, hours: Size) -> List<Weather> {
  List.filled_by(
    min(hours, last_hour - @hour + 1),
    ahead => weather.at(@district.seed, @hour + ahead),
  )
}

// What will cross each border in the coming hour, unless the player changes something.
pub fn Game.outlook(self) -> List<Crossing> {
  var trial = copy @polder
  trial.pass_hour(@weather())
}

pub fn Game.stalling_mills(self) -> List<Int> { stalls.to_show(@last_stalls, @outlook(), @hour) }

pub fn Game.refusal(self, given: Order) -> order.Refusal? {
  if @is_over() { return :game_over }
  if given.refusal(@polder) is some(reason) { return reason }
  if given.price() > @guilders { :too_dear } else { none }
}

pub fn Game.give(edit self, given: Order) {
  claim if fails { identical(self, old self) } else { @guilders == old @guilders - given.price() }

  // A basin is never made a field again.
  claim every id, was in old @polder.plots { @polder.plots[id].began_as(was) }

  // No order swaps or revives a crop. None costs a field its crop or its plan, or makes it a basin,
  // unless that's what was asked for.
  claim if succeeds {
    every id, was in old @polder.plots { given.leaves(id, was, @polder.plots[id]) }
  }

  if @refusal(given) is some(reason) { fail reason }
  wind = @weather().wind.from
  given.carry_out(edit @polder, wind)
  @guilders -= given.price()
  if given is :tend(border, :pull_down) { stalls.forget(edit @last_stalls, border) }
}

pub fn Game.has_reaped_since(self, before: Game) -> Bool { @harvests.size > before.harvests.size }

pub fn Game.has_sown_since(self, before: Game) -> Bool {
  @hour.ceil_div(hours_per_year) > before.hour.ceil_div(hours_per_year)
}

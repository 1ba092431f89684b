// Helpers that set up games and play them, for all the tests.
import json
import random
import ./calendar { Season, season_of }
import ./compass { Point }
import ./crop { Crop }
import ./district { District }
import ./game { Game }
import ./grid { PlotId, gate_basin }
import ./mill { Setting }
import ./order { Chore, Order }
import ./save { from_save }

pub fn give_all(edit game: Game, orders: [Order]) {
  for given in orders { game.give(given) }
}

pub fn give_if_allowed(edit game: Game, given: Order) {
  if game.refusal(given) is none { game.give(given) }
}

// Lets the hours pass with no orders, where `play_until` tends the mills.
pub fn wait_until(edit game: Game, hour: Int) {
  while game.hour < hour { game.advance() }
}

// A game that's given these orders at its start, and is then left alone until that hour.
pub fn game_at(district: District, hour: Int, orders: [Order] = []) -> Game {
  var game = Game(district)
  give_all(edit game, orders)
  wait_until(edit game, hour)
  game
}

// The same chore for each of the three mills that Molenwaard starts with.
pub fn at_first_mills(chore: Chore) -> List<Order> {
  [0, 1, 8].map(border => Order.tend(border, chore))
}

pub const three_millers: List<Order> = at_first_mills(:hire_miller)

// Builds what's in the plan as the money comes in, and keeps every mill in the wind. The mills run
// at full in the given seasons, and gently in the others. With `chooses_crops`, once all is built,
// each field gets the crop that would have done best there last year.
pub fn play(
  district: District,
  plan: [Order],
  full_in: [Season],
  chooses_crops: Bool = false,
) -> Game {
  var game = Game(district), built = 0
  while not game.is_over() {
    while built < plan.size and plan[built].price() <= game.guilders {
      game.give(plan[built])
      built += 1
    }

    if chooses_crops and built == plan.size { plan_best_crops(edit game) }
    play_until(edit game, game.hour + 12, full_in)
  }

  game
}

fn plan_best_crops(edit game: Game) {
  for id, plot in copy game.polder.plots {
    found = game.last_yield(id) else continue
    best = Crop.all.max_by(crop => found.sacks_of(crop)) else continue
    if plot.kind == :field { game.give(:plan(id, best)) }
  }
}

// The wind shifts only every twelfth hour, so the mills are tended then.
pub fn play_until(edit game: Game, hour: Int, full_in: [Season] = [:storm, :autumn]) {
  while game.hour < hour {
    if game.hour % 12 == 0 {
      tend_mills(edit game, if full_in.has(season_of(game.hour)) { :full } else { :gentle })
    }

    game.advance()
  }
}

// The last version without crops wrote this, after 100 hours of Molenwaard's good plan.
const before_crops: [u8] = embed "before_crops_save.json"

pub fn save_from_before_crops() -> Text { before_crops.utf8_lossy() }

pub fn game_from_before_crops() -> Game {
  from_save(save_from_before_crops()) else panic("an old save has to load")
}

fn tend_mills(edit game: Game, setting: Setting) {
  for border in 0..game.polder.borders.size {
    mill = game.polder.mill_at(border) else continue
    if not mill.has_miller { game.give(:tend(border, :aim(game.weather().wind.from))) }
    game.give(:tend(border, :set(setting)))
  }
}

// Orders a chain of mills from the first plot to the gate, through basins on the others.
fn chain(plots: [PlotId]) -> List<Order> {
  var orders = plots[1..].map(id => Order.make_basin(id))
  for step, id in plots {
    orders.push(:build_mill(id, plots.get(step + 1) else gate_basin))
  }

  orders
}

pub fn good_plan(district: District) -> List<Order> {
  match district {
    :molenwaard => chain([17, 16]) + chain([11])
    :diepmeer => chain([13, 12, 11]) + [Order.build_mill(7, 12)] + chain([18, 17, 16])
    :veenhoek => chain([12, 11]) + chain([7, 6]) + chain([1]) + chain([17, 16])
  }
}

// An order at a real border, since one between any two plots would nearly always be refused.
pub fn random_order(game: Game, seed: Int) -> Order {
  var dice = random.stream(seed, game.hour)
  index = dice.below(game.polder.borders.size)
  border = game.polder.borders[index]
  match dice.below(40) {
    0 => :make_basin(border.from)
    1..=6 => :build_mill(border.from, border.to)
    7..=9 => :build_mill(border.to, border.from)
    10..=13 => :dig_or_dam(border.from, border.to)
    14..=15 => :tend(index, :pull_down)
    16..=21 => :tend(index, :hire_miller)
    22..=26 => :tend(index, :set(Setting.all[dice.below(3)]))
    27..=29 => :tend(index, :aim(Point.all[dice.below(8)]))
    else => :tend(index, :aim(game.weather().wind.from))
  }
}

pub fn random_plan(game: Game, seed: Int) -> Order {
  var dice = random.stream(seed + 1, game.hour)
  :plan(dice.below(grid.plot_count), Crop.all[dice.below(3)])
}

pub fn plans(crop: Crop, fields: [PlotId]) -> List<Order> { fields.map(id => Order.plan(id, crop)) }

// A new game as it was saved before there were crops, which has the goal of those days.
pub fn with_old_goal(game: Game) -> Game {
  text = json.encode(game).replace(`,"has_old_goal":false`, "")
  from_save(text) else panic("an old save has to load")
}

// Molenwaard's good plan, with tulips on the high fields and hay on the four lowest.
pub fn mixed_farm() -> Game {
  tulips = plans(:tulips, [1, 3, 4, 5, 7, 8, 9, 10, 11])
  game_at(:molenwaard, 0, orders: good_plan(:molenwaard) + tulips + plans(:hay, [14, 15, 19, 20]))
}

// Molenwaard's good plan, with all six mills braked.
pub fn braked_farm() -> Game {
  var game = game_at(:molenwaard, 0, orders: good_plan(:molenwaard))
  tend_mills(edit game, :braked)
  game
}

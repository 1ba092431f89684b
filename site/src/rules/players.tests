// Simple players, which tests use to play whole games.
import random
import ./calendar { Season, season_of }
import ./compass { Point }
import ./crop { Crop }
import ./district { District }
import ./game { Game }
import ./grid { PlotId, gate_basin }
import ./mill { Setting }
import ./order { Order }

// Builds what's in the plan as the money comes in, and keeps every mill in the wind. The mills run
// at full in the given seasons, and gently in the others.
pub fn play(district: District, plan: [Order], full_in: [Season]) -> Game {
  var game = Game(district), built = 0
  while not game.is_over() {
    while built < plan.size and plan[built].price() <= game.guilders {
      game.give(plan[built])
      built += 1
    }

    play_until(edit game, game.hour + 12, full_in)
  }

  game
}

// The wind shifts only every twelfth hour, so the mills are tended then.
pub fn play_until(edit game: Game, hour: Int, full_in: [Season] = [:storm, :autumn]) {
  while game.hour < hour {
    if game.hour % 12 == 0 {
      tend_mills(edit game, if full_in.has(season_of(game.hour)) { :full } else { :gentle })
    }

    game.advance()
  }
}

// The last version without crops wrote this, after 100 hours of Molenwaard's good plan.
const before_crops: [u8] = embed "before_crops_save.json"

pub fn save_from_before_crops() -> Text { before_crops.utf8_lossy() }

fn tend_mills(edit game: Game, setting: Setting) {
  for border in 0..game.polder.borders.size {
    mill = game.polder.mill_at(border) else continue
    if not mill.has_miller { game.give(:tend(border, :aim(game.weather().wind.from))) }
    game.give(:tend(border, :set(setting)))
  }
}

// Orders a chain of mills from the first plot to the gate, through basins on the others.
fn chain(plots: [PlotId]) -> List<Order> {
  var orders = plots[1..].map(id => Order.make_basin(id))
  for step, id in plots {
    orders.push(:build_mill(id, plots.get(step + 1) else gate_basin))
  }

  orders
}

pub fn good_plan(district: District) -> List<Order> {
  match district {
    :molenwaard => chain([17, 16]) + chain([11])
    :diepmeer => chain([13, 12, 11]) + [Order.build_mill(7, 12)] + chain([18, 17, 16])
    :veenhoek => chain([12, 11]) + chain([7, 6]) + chain([1]) + chain([17, 16])
  }
}

// An order at a real border, since one between any two plots would nearly always be refused.
pub fn random_order(game: Game, seed: Int) -> Order {
  var dice = random.stream(seed, game.hour)
  index = dice.below(game.polder.borders.size)
  border = game.polder.borders[index]
  match dice.below(40) {
    0 => :make_basin(border.from)
    1..=6 => :build_mill(border.from, border.to)
    7..=9 => :build_mill(border.to, border.from)
    10..=13 => :dig_or_dam(border.from, border.to)
    14..=15 => :tend(index, :pull_down)
    16..=21 => :tend(index, :hire_miller)
    22..=26 => :tend(index, :set(Setting.all[dice.below(3)]))
    27..=29 => :tend(index, :aim(Point.all[dice.below(8)]))
    else => :tend(index, :aim(game.weather().wind.from))
  }
}

pub fn random_plan(game: Game, seed: Int) -> Order {
  var dice = random.stream(seed + 1, game.hour)
  :plan(dice.below(grid.plot_count), Crop.all[dice.below(3)])
}

pub fn plans(crop: Crop, fields: [PlotId]) -> List<Order> { fields.map(id => Order.plan(id, crop)) }

// Molenwaard's good plan, with tulips on the high fields and hay on the four lowest.
pub fn mixed_farm() -> Game {
  var game = Game(:molenwaard)
  tulips = plans(:tulips, [1, 3, 4, 5, 7, 8, 9, 10, 11])
  for given in good_plan(:molenwaard) + tulips + plans(:hay, [14, 15, 19, 20]) { game.give(given) }
  game
}

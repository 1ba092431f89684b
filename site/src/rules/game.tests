import ./calendar { Season }
import ./game_helpers {
  give_all, give_if_allowed, good_plan, play, play_until, random_order, wait_until,
}
import ./order { Refusal }

test "each order has its price" {
  var game = Game(:molenwaard), purse = List<Int>()
  orders: List<Order> = [
    :make_basin(16), :build_mill(17, 16), :dig_or_dam(1, 2), :tend(0, :hire_miller),
    :tend(0, :set(:gentle)), :tend(0, :pull_down),
  ]
  for given in orders {
    game.give(given)
    purse.push(game.guilders)
  }

  expect purse == [185, 125, 120, 80, 80, 110]
  expect game.polder.mill_at(0) is none and not game.polder.has_ditch(1, 2)
}

test "an order that can't be carried out says why" {
  var game = Game(:molenwaard)
  expect game.refusal(:build_mill(3, 0)) == :not_neighbors
  expect game.refusal(:dig_or_dam(5, 6)) == :not_neighbors
  expect game.refusal(:build_mill(6, 6)) == :not_neighbors
  expect game.refusal(:build_mill(17, 16)) == :needs_basin
  expect game.refusal(:dig_or_dam(6, 7)) == :mill_in_the_way
  expect game.refusal(:make_basin(2)) == :not_a_field
  for id in [0, 2, 6] { expect game.refusal(:plan(id, :hay)) == :nowhere_to_sow }
  expect game.refusal(:tend(99, :pull_down)) == :no_mill
  game.give(:tend(0, :hire_miller))
  expect game.refusal(:tend(0, :hire_miller)) == :has_miller
  game.give(:build_mill(11, 0))
  game.give(:build_mill(16, 0))
  expect game.give(:build_mill(11, 6)) fails Refusal.too_dear
  wait_until(edit game, 768)
  expect game.refusal(:tend(0, :pull_down)) == :game_over
  expect game.refusal(:plan(1, :hay)) == :game_over
}

test "pumping flat out brings big harvests at first, and smaller ones than care does in the end" {
  plan = good_plan(:veenhoek)
  greedy = play(:veenhoek, plan, Season.all).harvests.map(harvest => harvest.sacks.sum())
  careful = play(:veenhoek, plan, [:storm]).harvests.map(harvest => harvest.sacks.sum())
  expect greedy[0] > careful[0] and greedy[7] < careful[7]
}

test "no orders make the game panic or lose water" (district: District, orders: List<Order>) {
  var game = Game(district)
  for given in orders {
    give_if_allowed(edit game, given)
    game.advance()
  }

  ledger = game.polder.ledger
  expect game.polder.stored() == 1100 + ledger.rain + ledger.seepage - ledger.discharge
}

// The figures are those of the last version without crops.
test "with grain alone, random orders give the harvests and the purse that they always did" {
  set_time_limit(120s)
  (district, sacks, purse_by_hour) = each(
    (District.molenwaard, [161, 144, 105, 79, 11, 9, 8, 5], 16937),
    (District.diepmeer, [49, 29, 0, 0, 0, 0, 0, 0], 13365),
    (District.veenhoek, [108, 8, 0, 0, 0, 0, 0, 0], 15194),
  )
  var game = Game(district), purses = 0
  give_all(edit game, good_plan(district)[..4])
  while not game.is_over() {
    give_if_allowed(edit game, random_order(game, 7))
    play_until(edit game, game.hour + 1)
    purses += game.guilders
  }

  expect game.harvests.map(harvest => harvest.sacks.sum()) == sacks and purses == purse_by_hour
}

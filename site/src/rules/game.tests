import ./calendar { Season }
import ./game_helpers {
  game_at, game_from_before_crops, give_all, give_if_allowed, good_plan, mixed_farm, plans, play,
  play_until, random_order, random_plan, wait_until,
}
import ./order { Refusal }

test "the harvest comes in after 96 hours, and is sold" {
  var game = game_at(:molenwaard, 95)
  expect game.harvests.is_empty() and game.guilders == 210
  game.advance()
  expect game.guilders == 210 + game.harvests[0].sacks.sum() and game.guilders > 210
  expect game.polder.plots.all(plot => plot.grain == 0 and plot.hay == 0 and plot.tulips == 0)
}

test "repairs come out of the harvest, but never leave a debt" {
  harvest = Harvest { sacks: List.filled(21, 2), sunk: List.filled(21, 0), flooded_hours: 5 }
  expect harvest.earnings() == 32
  expect Harvest { ..harvest, flooded_hours: 50 }.earnings() == 0
}

test "a year's floods are paid for when its harvest is sold" {
  game = game_at(:veenhoek, 96)
  expect game.harvests[0].sacks.sum() == 3 and game.harvests[0].flooded_hours == 40
  expect game.guilders == 350
}

test "a town with no mills floods, and each year counts its own hours" {
  game = game_at(:veenhoek, 192)
  expect game.harvests[0].flooded_hours > 0 and game.harvests[1].flooded_hours == 96
}

test "each order has its price" {
  var game = Game(:molenwaard), purse = List<Int>()
  orders: List<Order> = [
    :make_basin(16), :build_mill(17, 16), :dig_or_dam(1, 2), :tend(0, :hire_miller),
    :tend(0, :set(:gentle)), :tend(0, :pull_down),
  ]
  for given in orders {
    game.give(given)
    purse.push(game.guilders)
  }

  expect purse == [185, 125, 120, 80, 80, 110]
  expect game.polder.mill_at(0) is none and not game.polder.has_ditch(1, 2)
}

test "an order that can't be carried out says why" {
  var game = Game(:molenwaard)
  expect game.refusal(:build_mill(3, 0)) == :not_neighbors
  expect game.refusal(:dig_or_dam(5, 6)) == :not_neighbors
  expect game.refusal(:build_mill(6, 6)) == :not_neighbors
  expect game.refusal(:build_mill(17, 16)) == :needs_basin
  expect game.refusal(:dig_or_dam(6, 7)) == :mill_in_the_way
  expect game.refusal(:make_basin(2)) == :not_a_field
  for id in [0, 2, 6] { expect game.refusal(:plan(id, :hay)) == :nowhere_to_sow }
  expect game.refusal(:tend(99, :pull_down)) == :no_mill
  game.give(:tend(0, :hire_miller))
  expect game.refusal(:tend(0, :hire_miller)) == :has_miller
  game.give(:build_mill(11, 0))
  game.give(:build_mill(16, 0))
  expect game.give(:build_mill(11, 6)) fails Refusal.too_dear
  wait_until(edit game, 768)
  expect game.refusal(:tend(0, :pull_down)) == :game_over
  expect game.refusal(:plan(1, :hay)) == :game_over
}

test "pumping flat out brings big harvests at first, and smaller ones than care does in the end" {
  plan = good_plan(:veenhoek)
  greedy = play(:veenhoek, plan, Season.all).harvests.map(harvest => harvest.sacks.sum())
  careful = play(:veenhoek, plan, [:storm]).harvests.map(harvest => harvest.sacks.sum())
  expect greedy[0] > careful[0] and greedy[7] < careful[7]
}

test "no orders make the game panic or lose water" (district: District, orders: List<Order>) {
  var game = Game(district)
  for given in orders {
    give_if_allowed(edit game, given)
    game.advance()
  }

  ledger = game.polder.ledger
  expect game.polder.stored() == 1100 + ledger.rain + ledger.seepage - ledger.discharge
}

test "the mills that are stalling are those that a plain record of every hour gives" (
  district: District,
  seed: u16,
) {
  set_time_limit(120s)
  var game = Game(district), history = List.filled(35, List<Bool>())
  for _ in 0..96 {
    give_if_allowed(edit game, random_order(game, seed))
    var expected = List<Int>()
    for border, crossing in game.outlook() {
      edit stalls = history[border]
      if crossing.work is none { stalls.clear() }
      stalls.push(crossing.work == :stalled)

      // These are the coming hour and the six before it.
      if stalls[max(0, stalls.size - 7)..].has(true) { expected.push(border) }
    }

    expect game.stalling_mills() == expected
    game.advance()
  }
}

// Whether a game still loads, once some of its saved text has been replaced.
fn loads(game: Game, genuine: Str, forged: Str) -> Bool {
  text = json.encode(game)
  expect text.contains(genuine) and from_save(text) == game
  from_save(text.replace(genuine, forged)) is not none
}

test "a save is loaded only if its mills stand between neighbors, and pour into basins" {
  game = Game(:molenwaard)
  expect not loads(game, `"from":1,"to":0`, `"from":20,"to":3`)
  expect not loads(game, `"from":1,"to":0`, `"from":20,"to":0`)
  expect not loads(game, `"from":1,"to":0`, `"from":0,"to":0`)
  expect not loads(game, `"from":1,"to":0`, `"from":0,"to":1`)
  expect loads(game, `"from":6,"to":0`, `"from":0,"to":6`)
}

test "a save isn't loaded if a border is missing, or is there twice" {
  game = Game(:molenwaard)
  last = json.encode(game.polder.borders[34])
  expect not loads(game, ",{last}", "")
  expect not loads(game, last, "{last},{last}")
  expect not loads(game, `"from":1,"to":0`, `"from":6,"to":0`)
}

// The first version of the game wrote this, after 450 hours of pumping Veenhoek flat out.
const first_version_save: [u8] = embed "first_version_save.json"

fn first_version_game() -> Game {
  from_save(first_version_save.utf8_lossy()) else panic("an old save has to load")
}

test "a game that the first version saved still loads, and can be played to its end" {
  var game = first_version_game()
  expect game.district == :veenhoek and game.hour == 450
  wait_until(edit game, 768)
  expect game.is_over()
}

test "a game that was saved before there were crops ends as it would have then" {
  var game = game_from_before_crops()
  play_until(edit game, 768)
  expect game.harvests.sum(harvest => harvest.sacks.sum()) == 1468 and game.guilders == 1473
}

// The figures are those of the last version without crops.
test "with grain alone, random orders give the harvests and the purse that they always did" {
  set_time_limit(120s)
  (district, sacks, purse_by_hour) = each(
    (District.molenwaard, [161, 144, 105, 79, 11, 9, 8, 5], 16937),
    (District.diepmeer, [49, 29, 0, 0, 0, 0, 0, 0], 13365),
    (District.veenhoek, [108, 8, 0, 0, 0, 0, 0, 0], 15194),
  )
  var game = Game(district), purses = 0
  give_all(edit game, good_plan(district)[..4])
  while not game.is_over() {
    give_if_allowed(edit game, random_order(game, 7))
    play_until(edit game, game.hour + 1)
    purses += game.guilders
  }

  expect game.harvests.map(harvest => harvest.sacks.sum()) == sacks and purses == purse_by_hour
}

test "a save can't have more flooding, growth or sinking than its hours allow, or less than none" {
  game = game_at(:molenwaard, 4)
  counts = [-50, -1, 0, 4, 5]
  expect counts.filter(hours => loads(game, `"flooded_hours":0`, "\"flooded_hours\":{hours}"))
    == [0, 4]
  expect [-1, 0, 20, 21].filter(growth => loads(game, `"growth":12`, "\"growth\":{growth}"))
    == [0, 20]
  expect [-1, 1, 2].filter(sunk => loads(game, `176,"sunk":0`, "176,\"sunk\":{sunk}")) == [1]

  // These are the town and the basins.
  expect not loads(game, `"growth":0`, `"growth":1`)
}

test "a save isn't loaded if a harvest is impossible, or shows that land has risen" {
  game = first_version_game()
  expect [-1, 0, 20, 21].filter(sacks => loads(game, "[0,16,14,", "[0,{sacks},14,")) == [0, 20]
  ending = `,"seed":0,"yields":[]}]`
  expect [-1, 96, 97].filter(hours => loads(game, "hours\":0{ending}", "hours\":{hours}{ending}"))
    == [96]

  // A1 had fallen 13, 21, 24 and 25 cm at its harvests, and has now fallen 26.
  expect [-1, 0, 21, 22].filter(sunk => loads(game, "[0,13,6,", "[0,{sunk},6,")) == [0, 21]
  expect [23, 24, 26, 27].filter(sunk => loads(game, "[0,25,17,", "[0,{sunk},17,")) == [24, 26]
}

test "a save can't have more hay or tulips than its hours allow, or a crop that wasn't sown" {
  game = game_at(:molenwaard, 4, orders: plans(:tulips, [1]))
  expect [-1, 0, 16, 17].filter(growth => loads(game, `"hay":8`, "\"hay\":{growth}")) == [0, 16]
  expect [-1, 0, 32, 33].filter(growth => loads(game, `"tulips":20`, "\"tulips\":{growth}"))
    == [0, 32]
  expect not loads(game, `20,"has_flooded":false`, `20,"has_flooded":true`)
  expect not loads(game, `,"seed_paid":20`, "")
  expect not loads(game, `"seed_paid":20`, `"seed_paid":-1`)

  // These reach the town and the basins.
  expect not loads(game, `"crop":"grain"`, `"crop":"hay"`)
  expect not loads(game, `"plan":"grain"`, `"plan":"hay"`)
}

test "a save isn't loaded if a comparison is impossible, or isn't what was harvested" {
  var game = mixed_farm()
  play_until(edit game, 96)
  found = game.last_yield(1) else panic("A1 is a field")
  forgeries = [
    Yield { ..found, grain: 13 },
    Yield { ..found, crop: :hay },
    Yield { ..found, hay: -1 },
    Yield { ..found, hay: 17 },
    Yield { ..found, tulips: 33 },
    Yield { ..found, hay: 16, tulips: 32 },
  ]
  expect forgeries.filter(forged => loads(game, json.encode(found), json.encode(forged)))
    == [forgeries[5]]
  expect [-1, 4, 421].filter(seed => loads(game, `"seed":4`, "\"seed\":{seed}")) == [4]
}

test "a game that was saved before there were crops has grain, and compares only whole years" {
  var game = game_from_before_crops()
  expect game.polder.plots.all(plot => plot.crop == :grain and plot.plan == :grain)
  for hour in [100, 192, 287, 288] {
    play_until(edit game, hour)
    expect (game.last_yield(1) is none) == (hour < 288) and from_save(json.encode(game)) == game
  }
}

test "a save isn't loaded if it has a stall where there's no mill, or in an hour that's to come" {
  game = game_at(:molenwaard, 4)
  stalls = ["[0,3]", "[0,4]", "[0,-1]", "[2,3]", "[-1,3]", "[35,3]"]
  expect stalls.filter(stall => loads(game, `"last_stalls":[]`, "\"last_stalls\":[{stall}]"))
    == ["[0,3]"]
}

test "a save isn't loaded if its land isn't its district's" {
  game = Game(:molenwaard)
  expect not loads(game, "molenwaard", "diepmeer")
  expect not loads(game, `"first_ground":-184`, `"first_ground":-183`)
  expect not loads(game, `"first_peat":176`, `"first_peat":0`)
  expect not loads(game, `"town"`, `"basin"`)
  expect not loads(game, `"gate_basin"`, `"basin"`)
  expect loads(game, `"field"`, `"basin"`)
}

test "a save's water book can't be balanced by a negative entry, or by a different start" {
  game = Game(:molenwaard)
  entries = json.encode(game.polder.ledger)
  forged = each(
    polder.Ledger { opening: 1100, rain: -1, seepage: 1 },
    polder.Ledger { opening: 1100, rain: 1, seepage: -1 },
    polder.Ledger { opening: 1099, discharge: -1 },
    polder.Ledger { opening: 1101, discharge: 1 },
  )
  expect not loads(game, entries, json.encode(forged))
}

test "a save isn't loaded if its purse holds more than harvests and salvage could have brought" {
  var game = Game(:molenwaard)
  game.give(:tend(0, :pull_down))
  purses = [-1, 0, 240, 241, Int.max_value()]
  expect purses.filter(purse => loads(game, `"guilders":240`, "\"guilders\":{purse}")) == [0, 240]
}

test "a save isn't loaded if far more water has come in than its hours could bring" {
  var game = Game(:molenwaard)
  game.advance()
  ledger = game.polder.ledger
  expect ledger == polder.Ledger { opening: 1100, seepage: 20 }
  loaded = [980, 981, Int.max_value()].filter(units => {
    forged = polder.Ledger { ..ledger, rain: units, discharge: units }
    loads(game, json.encode(ledger), json.encode(forged))
  })

  expect loaded == [980]
}

test "no hour's weather comes near the limit on a save's water, even if all the peat has gone" {
  for district in District.all {
    lowest = district.polder().plots.map(plot => Plot(plot.kind, plot.ground() - plot.peat(), 0, 0))
    for coming in Game(district).forecast(768) {
      inflow = lowest.sum(plot => coming.rain * plot.kind.area + plot.seepage(coming.sea))
      expect inflow < most_water_an_hour / 5
    }
  }
}

test "a whole game of random orders never panics, and loads as it was saved" (
  district: District,
  seed: u16,
) {
  set_time_limit(120s)
  var game = Game(district)
  while not game.is_over() {
    for given in [random_order(game, seed), random_plan(game, seed)] {
      give_if_allowed(edit game, given)
    }

    game.advance()

    // These are the hours when the crops are tallest, and when they've just been cut.
    if game.hour % 96 is 95 | 0 { expect from_save(json.encode(game)) == game }
  }
}

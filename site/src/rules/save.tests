import ./district { District }
import ./game_helpers {
  game_at, give_if_allowed, mixed_farm, plans, play_until, random_order, random_plan, wait_until,
}
import ./harvest { Yield }
import ./plot { Plot }
import ./polder { Ledger }

// Whether a game still loads, once some of its saved text has been replaced.
fn loads(game: Game, genuine: Str, forged: Str) -> Bool {
  text = json.encode(game)
  expect text.contains(genuine) and from_save(text) == game
  from_save(text.replace(genuine, forged)) is not none
}

// The first version of the game wrote this, after 450 hours of pumping Veenhoek flat out.
const first_version_save: [u8] = embed "first_version_save.json"

fn first_version_game() -> Game {
  from_save(first_version_save.utf8_lossy()) else panic("an old save has to load")
}

test "a game that the first version saved still loads, and can be played to its end" {
  var game = first_version_game()
  expect game.district == :veenhoek and game.hour == 450
  wait_until(edit game, 768)
  expect game.is_over()
}

test "a save is loaded only if its mills stand between neighbors, and pour into basins" {
  game = Game(:molenwaard)
  expect not loads(game, `"from":1,"to":0`, `"from":20,"to":3`)
  expect not loads(game, `"from":1,"to":0`, `"from":20,"to":0`)
  expect not loads(game, `"from":1,"to":0`, `"from":0,"to":0`)
  expect not loads(game, `"from":1,"to":0`, `"from":0,"to":1`)
  expect loads(game, `"from":6,"to":0`, `"from":0,"to":6`)
}

test "a save isn't loaded if a border is missing, or is there twice" {
  game = Game(:molenwaard)
  last = json.encode(game.polder.borders[34])
  expect not loads(game, ",{last}", "")
  expect not loads(game, last, "{last},{last}")
  expect not loads(game, `"from":1,"to":0`, `"from":6,"to":0`)
}

test "a save can't have more flooding, growth or sinking than its hours allow, or less than none" {
  game = game_at(:molenwaard, 4)
  counts = [-50, -1, 0, 4, 5]
  expect counts.filter(hours => loads(game, `"flooded_hours":0`, "\"flooded_hours\":{hours}"))
    == [0, 4]
  expect [-1, 0, 20, 21].filter(growth => loads(game, `"growth":12`, "\"growth\":{growth}"))
    == [0, 20]
  expect [-1, 1, 2].filter(sunk => loads(game, `176,"sunk":0`, "176,\"sunk\":{sunk}")) == [1]

  // These are the town and the basins.
  expect not loads(game, `"growth":0`, `"growth":1`)
}

test "a save isn't loaded if a harvest is impossible, or shows that land has risen" {
  game = first_version_game()
  expect [-1, 0, 20, 21].filter(sacks => loads(game, "[0,16,14,", "[0,{sacks},14,")) == [0, 20]
  ending = `,"seed":0,"yields":[]}]`
  expect [-1, 96, 97].filter(hours => loads(game, "hours\":0{ending}", "hours\":{hours}{ending}"))
    == [96]

  // A1 had fallen 13, 21, 24 and 25 cm at its harvests, and has now fallen 26.
  expect [-1, 0, 21, 22].filter(sunk => loads(game, "[0,13,6,", "[0,{sunk},6,")) == [0, 21]
  expect [23, 24, 26, 27].filter(sunk => loads(game, "[0,25,17,", "[0,{sunk},17,")) == [24, 26]
}

test "a save can't have more hay or tulips than its hours allow, or a crop that wasn't sown" {
  game = game_at(:molenwaard, 4, orders: plans(:tulips, [1]))
  expect [-1, 0, 16, 17].filter(growth => loads(game, `"hay":8`, "\"hay\":{growth}")) == [0, 16]
  expect [-1, 0, 32, 33].filter(growth => loads(game, `"tulips":20`, "\"tulips\":{growth}"))
    == [0, 32]
  expect not loads(game, `20,"has_flooded":false`, `20,"has_flooded":true`)
  expect not loads(game, `,"seed_paid":20`, "")
  expect not loads(game, `"seed_paid":20`, `"seed_paid":-1`)

  // These reach the town and the basins.
  expect not loads(game, `"crop":"grain"`, `"crop":"hay"`)
  expect not loads(game, `"plan":"grain"`, `"plan":"hay"`)
}

test "a save isn't loaded if a comparison is impossible, or isn't what was harvested" {
  var game = mixed_farm()
  play_until(edit game, 96)
  found = game.last_yield(1) else panic("A1 is a field")
  forgeries = [
    Yield { ..found, grain: 13 },
    Yield { ..found, crop: :hay },
    Yield { ..found, hay: -1 },
    Yield { ..found, hay: 17 },
    Yield { ..found, tulips: 33 },
    Yield { ..found, hay: 16, tulips: 32 },
  ]
  expect forgeries.filter(forged => loads(game, json.encode(found), json.encode(forged)))
    == [forgeries[5]]
  expect [-1, 4, 421].filter(seed => loads(game, `"seed":4`, "\"seed\":{seed}")) == [4]
}

test "a save isn't loaded if it has a stall where there's no mill, or in an hour that's to come" {
  game = game_at(:molenwaard, 4)
  stalls = ["[0,3]", "[0,4]", "[0,-1]", "[2,3]", "[-1,3]", "[35,3]"]
  expect stalls.filter(stall => loads(game, `"last_stalls":[]`, "\"last_stalls\":[{stall}]"))
    == ["[0,3]"]
}

test "a save isn't loaded if its land isn't its district's" {
  game = Game(:molenwaard)
  expect not loads(game, "molenwaard", "diepmeer")
  expect not loads(game, `"first_ground":-184`, `"first_ground":-183`)
  expect not loads(game, `"first_peat":176`, `"first_peat":0`)
  expect not loads(game, `"town"`, `"basin"`)
  expect not loads(game, `"gate_basin"`, `"basin"`)
  expect loads(game, `"field"`, `"basin"`)
}

test "a save's water book can't be balanced by a negative entry, or by a different start" {
  game = Game(:molenwaard)
  entries = json.encode(game.polder.ledger)
  forged = each(
    Ledger { opening: 1100, rain: -1, seepage: 1 },
    Ledger { opening: 1100, rain: 1, seepage: -1 },
    Ledger { opening: 1099, discharge: -1 },
    Ledger { opening: 1101, discharge: 1 },
  )
  expect not loads(game, entries, json.encode(forged))
}

test "a save isn't loaded if its purse holds more than harvests and salvage could have brought" {
  var game = Game(:molenwaard)
  game.give(:tend(0, :pull_down))
  purses = [-1, 0, 240, 241, Int.max_value()]
  expect purses.filter(purse => loads(game, `"guilders":240`, "\"guilders\":{purse}")) == [0, 240]
}

test "a save isn't loaded if far more water has come in than its hours could bring" {
  var game = Game(:molenwaard)
  game.advance()
  ledger = game.polder.ledger
  expect ledger == Ledger { opening: 1100, seepage: 20 }
  loaded = [980, 981, Int.max_value()].filter(units => {
    forged = Ledger { ..ledger, rain: units, discharge: units }
    loads(game, json.encode(ledger), json.encode(forged))
  })

  expect loaded == [980]
}

test "no hour's weather comes near the limit on a save's water, even if all the peat has gone" {
  for district in District.all {
    lowest = district.polder().plots.map(plot => Plot(plot.kind, plot.ground() - plot.peat(), 0, 0))
    for coming in Game(district).forecast(768) {
      inflow = lowest.sum(plot => coming.rain * plot.kind.area + plot.seepage(coming.sea))
      expect inflow < most_water_an_hour / 5
    }
  }
}

test "a whole game of random orders never panics, and loads as it was saved" (
  district: District,
  seed: u16,
) {
  set_time_limit(120s)
  var game = Game(district)
  while not game.is_over() {
    for given in [random_order(game, seed), random_plan(game, seed)] {
      give_if_allowed(edit game, given)
    }

    game.advance()

    // These are the hours when the crops are tallest, and when they've just been cut.
    if game.hour % 96 is 95 | 0 { expect from_save(json.encode(game)) == game }
  }
}

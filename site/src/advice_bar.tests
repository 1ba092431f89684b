import json
import test_tabs { BrowserTab, css, open_tab, wait }
import ./page_helpers {
  a1_mill, b1_mill, b2_mill, click_all, first_mills, hire_millers, open_game, play_for, store_game,
}
import ./rules/district { District }
import ./rules/game { Game }
import ./rules/game_helpers {
  braked_farm, game_at, give_if_allowed, good_plan, random_order, wait_until,
}
import ./rules/order { Order }
import ./rules/sinking_model { culprits, sinking_plots }

with test_tabs

test "the advice leads a new player from turning mills to building a chain" {
  tab = open_tab("/")
  line = css("#advice")
  expect tab.has_text(line, "3 mills are off the wind.")
  click_all(tab, [a1_mill, b1_mill])
  expect tab.has_text(line, "1 mill is off the wind.")
  tab.click(b2_mill)
  expect tab.has_text(line, "Water can't reach the gate from C1, C2, C3 and 7 more.")
  click_all(tab, [
    "Basin ƒ25", "Field D1", "Mill ƒ60", "Field D2", "Holding basin D1", "Mill ƒ60",
    "Holding basin D1", "Gate basin",
  ])
  expect tab.has_text(line, "Water can't reach the gate from C1.")
  click_all(tab, ["Mill ƒ60", "Field C1", "Gate basin"])
  expect tab.texts(line) == ["All is well. Press Play to let the tides run."]
}

test "with every mill braked, the advice is of the storm, then the fields, and then the town" {
  var game = braked_farm()
  tab = open_tab("/")
  for (hour, said) in [
    (24, "A storm follows the summer. Dry fields have room for its rain, but dry peat sinks."),
    (59, "1 field is flooded. More mills would clear the water sooner."),
    (61, "4 fields are flooded. More mills would clear the water sooner."),
    (63, "The town is under water, and the repairs will come out of the harvest."),
  ] {
    wait_until(edit game, hour)
    store_game(tab, game)
    expect tab.texts(css("#advice")) == [said]
  }
}

const lines = css("#advice, #warning")
const warning = css("#warning")

test "a field that drains away from gentle mills is cured by a dam, and then by waiting" {
  tab = open_tab("/")
  click_all(tab, [
    "Basin ƒ25", "Field D1", "Mill ƒ60", "Field D2", "Holding basin D1", "Mill ƒ60",
    "Holding basin D1", "Gate basin", "Ditch ƒ5", "Field C1", "Field C2", "Ditch ƒ5", "Field A3",
    "Field B3",
  ])
  for mill in first_mills + ["Mill from D2 to D1", "Mill from D1 to the gate basin"] {
    click_all(tab, [mill, "Gentle"])
  }

  play_for(tab, 4)

  // C1 is parched too, but it's clay.
  expect tab.texts(lines) == [
    "Only the peat needs watching. Press Play to let the tides run.",
    "Sinking for good: A3. Dam the ditch between A3 and B3.",
  ]
  click_all(tab, ["Ditch ƒ5", "Field A3"])
  expect tab.texts(css(".inspector dd"))[0] == "18 units"
  expect tab.texts(lines)
    == ["Now click a neighbor of A3.", "Sinking for good: A3. Dam the ditch between A3 and B3."]
  tab.click("Field B3")
  expect tab.texts(warning)
    == ["Sinking for good: A3. The land has to wait for water to come back."]
  play_for(tab, 2)
  expect tab.count(warning) == 0
}

test "sinking is warned of beside other advice, and each mill that causes it is named in turn" {
  tab = open_tab("/")
  hire_millers(tab, first_mills)
  play_for(tab, 4)
  sinking = "Sinking for good: A1, B2."
  expect tab.texts(lines) == [
    "Water can't reach the gate from C1, C2, C3 and 7 more. Lift it there with mills, by way of a basin if it's deep.",
    "{sinking} Set the mill from A1 to the gate basin to Gentle.",
  ]
  for field in ["Field A1", "Field B2"] {
    tab.click(field)
    expect tab.texts(css(".inspector dd"))[0] == "21 units"
  }

  click_all(tab, [a1_mill, "Gentle"])
  expect tab.texts(warning) == ["{sinking} Set the mill from B2 to B1 to Gentle."]

  // The mill from B1 is still at Full, but it draws from a basin.
  click_all(tab, [b2_mill, "Gentle"])
  expect tab.texts(warning) == ["{sinking} The land has to wait for water to come back."]
}

// Plays six hours with random orders, and with every mill kept in the wind.
fn muddle_on(edit game: Game, seed: Int) {
  for _ in 0..6 {
    for attempt in 0..3 {
      give_if_allowed(edit game, random_order(game, seed * 3 + attempt))
    }

    for border in 0..game.polder.borders.size {
      turn = Order.tend(border, :aim(game.weather().wind.from))
      give_if_allowed(edit game, turn)
    }

    game.advance()
  }
}

fn expect_right_warning(tab: BrowserTab, game: Game) {
  sinking = sinking_plots(game.polder).map(id => grid.name(id))
  expect tab.count(warning) == (if sinking.is_empty() { 0 } else { 1 })
  if sinking.is_empty() { return }
  expect not tab.has_text(css("#advice"), "All is well")
  names = match sinking {
    [a, b, c, _, ..] => "{a}, {b}, {c} and {sinking.size - 3} more"
    else => sinking.join(", ")
  }

  (said, cure) = tab.texts(warning)[0].cut_text(". ")
  expect said == "Sinking for good: {names}"
  found = culprits(game.polder)
  if not found.mills.is_empty() {
    expect found.mills.any(
      ((from, to)) => cure == "Set the mill from {grid.name(from)} to {grid.name(to)} to Gentle."
    )
  } else if not found.ditches.is_empty() {
    expect found.ditches.any(
      ((from, to)) => cure == "Dam the ditch between {grid.name(from)} and {grid.name(to)}."
    )
  } else {
    expect cure == "The land has to wait for water to come back."
  }
}

test "however the game is played, the page warns of just what's sinking, with the first cure that applies" {
  set_time_limit(5m)
  seed = each(0..4)
  var game = Game(each(District.all))
  tab = open_tab("/")
  for _ in 0..7 {
    muddle_on(edit game, seed)
    store_game(tab, game)
    expect_right_warning(tab, game)

    // A tool's prompt takes the place of the advice, but not of the warning.
    tab.press("d")
    expect_right_warning(tab, game)
    tab.press("escape")
  }
}

test "the advice counts the mills that are flagged as stalling" {
  set_time_limit(120s)
  tab = open_game(game_at(:molenwaard, 0, orders: good_plan(:molenwaard)))
  click_all(tab, [a1_mill, b1_mill, b2_mill, b1_mill, "Braked"])
  play_for(tab, 11)
  flagged = tab.count(css(".flag"), showing: "Stalling")
  expect flagged > 1 and tab.has_text(css("#advice"), "{flagged} mills are stalling.")
}

test "the map stays put as the longest warning comes and goes, on a laptop or a phone" {
  set_time_limit(5m)
  moist = json.encode(Game(:molenwaard))

  // The gate basin takes 25 units from each of the 20 plots, so that the water still adds up.
  parched = moist.replace(`"water":45`, `"water":20`).replace(`"water":200`, `"water":700`)
  tab = open_tab("/")
  for width in [1280, 1201, 1001, 601, 390, 375, 320] {
    tab.resize(width, 800)
    tab.store(:local, "game", moist)
    expect tab.count(warning) == 0
    place = tab.bounding_box(css(".scene"))
    tab.store(:local, "game", parched)
    expect tab.texts(warning) == [
      "Sinking for good: A1, A2, A3 and 15 more. Set the mill from A1 to the gate basin to Gentle.",
    ]
    expect tab.bounding_box(css(".scene")) == place
    expect not tab.bounding_box(warning).overlaps(place)
  }
}

import test_tabs { css, open_tab }
import ../page_helpers { click_all, open_game, play_for, purse, store_game }
import ../rules/game_helpers {
  at_first_mills, game_at, game_from_before_crops, give_all, plans, play_until, three_millers,
  wait_until,
}
import ../rules/plot { Wetness }

with test_tabs

const state = css("#prospects, #crop, .plan [aria-pressed=true]")
const last_year = css("#last-year")

test "a plan is free, is sown in the year's first hour, and doesn't swap the crop after that" {
  tab = open_tab("/")
  click_all(tab, ["Field D5", "Plan Hay ƒ2", "Field A1", "Plan Tulips ƒ20"])
  expect tab.texts(state)
    == ["Moist. Nothing grows until the sowing.", "Not sown yet", "Tulips ƒ20"]
  expect purse(tab) == "210 guilders"
  for target in ["Town A2", "Holding basin B1", "Gate basin"] {
    tab.click(target)
    expect tab.count(css(".plan, #crop")) == 0
  }

  play_for(tab, 1)
  click_all(tab, ["Field A1", "Plan Grain"])
  expect tab.texts(state) == ["Moist. The crop is racing ahead.", "Tulips, 0 sacks so far", "Grain"]
  expect purse(tab) == "188 guilders" and tab.count(last_year) == 0
}

test "a field compares last year's three crops, before and after a reload" {
  set_time_limit(120s)
  orders = three_millers + plans(:tulips, [1, 3, 4, 5, 7]) + plans(:hay, [20])
  tab = open_game(game_at(:molenwaard, 96, orders: orders))
  tab.click("Field A1")
  for _ in 0..2 {
    for (name, said) in [
      ("A1", "tulips gave 30 sacks. Grain would have given 18, hay 4 and tulips 30."),
      ("B2", "grain gave 19 sacks. Grain would have given 19, hay 4 and tulips 31."),
      ("D5", "hay gave 10 sacks. Grain would have given 0, hay 10 and tulips 0."),
    ] {
      tab.click("Field {name}")
      expect tab.texts(last_year) == ["Last year's {said}"]
    }

    click_all(tab, ["Field B2", "Plan Tulips ƒ20"])
    tab.reload()
  }
}

test "drowned tulips stay drowned, though the field dries, the plan changes or the page reloads" {
  set_time_limit(120s)
  orders = three_millers + plans(:tulips, [4]) + at_first_mills(:set(:braked))
  var game = game_at(:molenwaard, 60, orders: orders)
  give_all(edit game, at_first_mills(:set(:full)))
  tab = open_game(game)
  tab.click("Field A4")
  for (hour, said) in [
    (61, "Soggy. The crop is rotting."),
    (62, "Flooded. The tulips have drowned."),
    (82, "Soggy. The tulips have drowned."),
    (83, "Moist. The tulips have drowned."),
  ] {
    wait_until(edit game, hour)
    store_game(tab, game)
    expect tab.texts(css("#prospects")) == [said]
  }

  tab.click("Plan Hay ƒ2")
  tab.reload()
  tab.click("Field A4")
  expect tab.texts(state) == ["Moist. The tulips have drowned.", "Tulips, drowned", "Hay ƒ2"]
  play_for(tab, 13)
  expect tab.texts(last_year)
    == ["Last year's tulips gave 0 sacks. Grain would have given 7, hay 10 and tulips 0."]
}

test "hay is said to do well in the wet, where grain isn't" {
  set_time_limit(120s)
  (plan, words) = each(
    (Crop.grain, ["growing well", "barely growing", "rotting"]),
    (Crop.hay, ["growing slowly", "growing well", "barely growing"]),
  )
  var game = game_at(:molenwaard, 1, orders: three_millers + plans(plan, [20]))
  tab = open_game(game)
  tab.click("Field D5")
  for index, wetness in [Wetness.moist, :soggy, :flooded] {
    while game.polder.plots[20].wetness() != wetness { game.advance() }
    store_game(tab, game)
    expect tab.texts(css("#prospects")) == ["{wetness.label}. The crop is {words[index]}."]
  }
}

test "a game from before there were crops has grain, and a comparison once it has played a whole year" {
  set_time_limit(120s)
  var game = game_from_before_crops()
  tab = open_game(game)
  tab.click("Field A1")
  expect tab.texts(state)[1..] == ["Grain, 0 sacks so far", "Grain"]
  for (hour, comparisons) in [(192, 0), (288, 1)] {
    play_until(edit game, hour)
    store_game(tab, game)
    expect tab.count(last_year) == comparisons
  }
}

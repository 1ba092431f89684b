// Undo, as a player meets it. rules/undo.tests has the tests of its rules.
import json
import test_tabs { css, open_tab, wait }
import ./page_helpers {
  a1_mill, click_all, ditches, first_mills, hire_millers, open_game, play_for, purse, saved_game,
}
import ./rules/game { Game }
import ./rules/game_helpers { game_at, plans }

with test_tabs

test "U makes a basin a field again, with its ditches, and that's saved" {
  tab = open_tab("/")
  expect tab.is_disabled("Undo")
  tab.press("u")
  expect tab.count(css(".toast")) == 0 and tab.stored(:local, "game") is none
  click_all(tab, ["Basin ƒ25", "Field C3"])
  expect purse(tab) == "185 guilders" and ditches(tab, 13) == 0 and tab.is_enabled("Undo")
  tab.press("u")
  expect tab.is_visible("The basin on C3 was undone.")
  for _ in 0..2 {
    expect tab.is_visible("Field C3") and ditches(tab, 13) == 3
    expect purse(tab) == "210 guilders" and tab.is_disabled("Undo")
    expect saved_game(tab) == Game(:molenwaard)
    tab.reload()
  }
}

test "a field gets its tulips back, and loses only the hours that it was a basin" {
  set_time_limit(120s)
  (late, sacks, comparison, harvest, guilders) = each(
    (0, 24, "Grain would have given 15, hay 6 and tulips 24.", 148, 218),
    (8, 22, "Grain would have given 13, hay 5 and tulips 22.", 145, 215),
  )
  tab = open_tab("/")
  hire_millers(tab, first_mills)
  click_all(tab, ["Field A4", "Plan Tulips ƒ20"])
  play_for(tab, 26)
  figures = css("#purse, #crop, .plan [aria-pressed=true]")
  expect tab.texts(figures) == ["70 guilders", "Tulips, 5 sacks so far", "Tulips ƒ20"]
  click_all(tab, ["Basin ƒ25", "Field A4"])
  expect purse(tab) == "45 guilders"
  if late > 0 { play_for(tab, late) }
  tab.click("Undo")
  expect tab.texts(figures) == ["70 guilders", "Tulips, 5 sacks so far", "Tulips ƒ20"]
  expect ditches(tab, 4) == 2 and saved_game(tab).hour == 26 + late
  play_for(tab, 70 - late)
  expect tab.texts(css("#last-year")) == ["Last year's tulips gave {sacks} sacks. {comparison}"]
  expect tab.is_visible("Harvest 1: {harvest} sacks, which earned ƒ{harvest}.")
  expect purse(tab) == "{guilders} guilders"
}

test "a new mill can be undone for eleven hours, whatever else is ordered, and not for twelve" {
  hours = each(11, 12)
  tab = open_tab("/")
  click_all(tab, ["Mill ƒ60", "Field C1", "Gate basin", "Braked", "Field D5", "Plan Hay ƒ2"])
  click_all(tab, ["Basin ƒ25", "Town A2"])
  expect tab.is_visible("Only a field can become a basin.")
  play_for(tab, hours)
  expect purse(tab) == "148 guilders" and tab.is_disabled("Undo") == (hours == 12)
  tab.press("u")
  expect tab.is_visible("The new mill from C1 to the gate basin was undone.") == (hours == 11)
  expect tab.is_visible("Mill from C1 to the gate basin") == (hours == 12)
  expect purse(tab) == (if hours == 11 { "208 guilders" } else { "148 guilders" })
  expect tab.count(css("#land-20 .hay")) == 1 and saved_game(tab).hour == hours
}

test "a mill that's undone gives back the ditch that it replaced, and that ditch stays" {
  tab = open_tab("/")
  click_all(tab, ["Ditch ƒ5", "Field C1", "Holding basin B1"])
  click_all(tab, ["Mill ƒ60", "Field C1", "Holding basin B1"])
  expect purse(tab) == "145 guilders" and ditches(tab, 6) == 0
  for _ in 0..2 {
    tab.press("u")
    expect not tab.is_visible("Mill from C1 to B1") and ditches(tab, 6) == 1
    expect purse(tab) == "205 guilders" and tab.count(css(".toast")) == 1
  }
}

test "a mill that was pulled down returns with its miller, setting and facing" {
  tab = open_tab("/")
  click_all(tab, [a1_mill, "Hire a miller ƒ40", "Gentle"])
  before = saved_game(tab)
  tab.click("Pull down +ƒ30")
  expect purse(tab) == "200 guilders"
  tab.click("Undo")
  expect tab.is_visible("Pulling down the mill from A1 to the gate basin was undone.")
  expect purse(tab) == "170 guilders" and saved_game(tab) == before
  expect tab.is_visible("Its miller keeps it in the wind.")
  expect tab.texts(css(".inspector [aria-pressed=true]")) == ["Gentle", "S"]
}

test "a miller can be undone without the setting that followed, and a reload ends the offer" {
  tab = open_tab("/")
  click_all(tab, [a1_mill, "Hire a miller ƒ40", "Gentle", "Undo"])
  expect tab.is_visible("Hiring a miller for the mill from A1 to the gate basin was undone.")
  expect tab.is_enabled("Hire a miller ƒ40") and purse(tab) == "210 guilders"
  expect tab.texts(css(".inspector .segmented [aria-pressed=true]")) == ["Gentle"]
  click_all(tab, ["Ditch ƒ5", "Field B2", "Field B3"])
  tab.reload()
  expect ditches(tab, 7) == 0 and purse(tab) == "205 guilders" and tab.is_disabled("Undo")
}

test "an undone dam is named by its plots, in the order that they were clicked" {
  tab = open_tab("/")
  click_all(tab, ["Ditch ƒ5", "Field B3", "Field B2", "Undo"])
  expect tab.is_visible("The dam between B3 and B2 was undone.")
}

test "Undo leaves the clock running and the tool in hand, and drops a half-made order" {
  tab = open_tab("/")
  click_all(tab, ["Play", "Ditch ƒ5", "Field A3", "Field A4", "Ditch ƒ5", "Field C1"])
  expect tab.is_visible("Now click a neighbor of C1.")
  tab.click("Undo")
  expect tab.is_visible("The ditch between A3 and A4 was undone.")
  expect tab.has_text(css("#advice"), "Click two neighbors")
  wait(2500ms)
  expect tab.is_visible("Pause") and saved_game(tab).hour == 3
}

test "the message says what a field missed while it was a basin" {
  (made, hours, loss, crop) = each(
    (95, 1, "the harvest, so that crop is lost.", "Not sown yet"),
    (96, 1, "the sowing, so it grows grain this year.", "Grain, 0 sacks so far"),
    (95, 2, "the harvest and the sowing, so it starts again with grain.", "Grain, 0 sacks so far"),
  )
  tab = open_game(game_at(:molenwaard, made, orders: plans(:hay, [1])))
  click_all(tab, ["Pause after each harvest", "Basin ƒ25", "Field A1"])
  play_for(tab, hours)
  tab.click("Undo")
  expect tab.is_visible("The basin on A1 was undone. The field missed {loss}")
  expect tab.texts(css("#crop, .plan [aria-pressed=true]")) == [crop, "Hay ƒ2"]
}

test "Undo says why a mill can't be put back, and changes nothing" {
  orders = plans(:tulips, [1, 3, 4, 5, 7, 8, 9, 10, 11, 12, 13])
  tab = open_game(game_at(:molenwaard, 0, orders: orders))
  click_all(tab, [a1_mill, "Pull down +ƒ30"])
  play_for(tab, 1)
  before = saved_game(tab)
  tab.click("Undo")
  expect tab.is_visible(
    "That mill can't be put back, since there aren't enough guilders to hand back its salvage."
  )
  expect purse(tab) == "20 guilders" and saved_game(tab) == before and tab.is_enabled("Undo")
}

test "a new game ends the offer to undo" {
  tab = open_tab("/")
  click_all(tab, ["Basin ƒ25", "Field D1", "New game", "Start Molenwaard"])
  tab.press("u")
  expect tab.is_disabled("Undo") and purse(tab) == "210 guilders"
}

test "only the tab that last saved can undo, and the other follows it" {
  first = open_tab("/")
  click_all(first, ["Basin ƒ25", "Field D1"])
  second = open_tab("/")
  wait(1s)
  expect first.is_enabled("Undo") and second.is_disabled("Undo")
  click_all(second, ["Basin ƒ25", "Field C1"])
  wait(1s)
  first.press("u")
  expect first.is_disabled("Undo") and purse(first) == "160 guilders"
  second.press("u")
  wait(1s)
  expect first.is_visible("Field C1") and first.is_visible("Holding basin D1")
  expect first.is_disabled("Undo") and purse(first) == "185 guilders"
}

test "a tab that was hidden keeps its offer to undo, unless another has taken the game over" {
  is_taken_over = each(false, true)
  tab = open_tab("/")
  click_all(tab, ["Basin ƒ25", "Field D1"])
  tab.hide()
  if is_taken_over {
    tab.store(:local, "game", json.encode(Game(:diepmeer)), is_heard: false)
  }

  tab.show()
  expect tab.is_disabled("Undo") == is_taken_over
}

test "an order can be undone when the game can't be saved" {
  tab = open_tab("/")
  click_all(tab, ["Basin ƒ25", "Field D1"])
  tab.set_storage_full(true)
  click_all(tab, ["Basin ƒ25", "Field C1", "Undo"])
  expect purse(tab) == "185 guilders" and tab.is_visible("Field C1")
}

import test_tabs { css, open_tab }
import ./page_helpers { click_all, open_window, plan_fields, play_for, purse }

with test_tabs

test "a basin and two mills make a chain" {
  tab = open_tab("/")
  click_all(tab, ["Basin ƒ25", "Field D1", "Mill ƒ60", "Field D2"])

  // Both plots hold 45 units, and their ground is at -164 and -88.
  expect tab.texts(css(".offer")) == ["Lift 76 cm"]
  click_all(tab, ["Holding basin D1", "Mill ƒ60", "Holding basin D1", "Gate basin"])
  expect tab.count(css(".map .mill")) == 5
  expect tab.texts(css(".inspector h2")) == ["Mill from D1 to the gate basin"]
  expect purse(tab) == "65 guilders"
}

test "a mill can't be started where there's no basin to pour into" {
  tab = open_tab("/")
  click_all(tab, ["Mill ƒ60", "Field D4"])
  expect tab.has_text(css(".toast"), "A mill has to pour into a basin.")
  expect tab.is_visible("Click the plot that the mill will drain.")
}

test "a second click that's too far away costs nothing, and can be made again" {
  tab = open_tab("/")
  click_all(tab, ["Mill ƒ60", "Field D1", "Holding basin B1"])
  expect tab.has_text(css(".toast"), "Those two plots don't share a border.")
  expect purse(tab) == "210 guilders"
  tab.click("Gate basin")
  expect purse(tab) == "150 guilders"
}

test "a half-made mill that the sowing has left too dear is refused, and stays in hand" {
  tab = open_tab("/")
  plan_fields(tab, "Tulips ƒ20", ["A1", "A3", "A4", "A5", "B2", "B3", "B4", "B5"])
  click_all(tab, ["Mill ƒ60", "Field C1"])
  play_for(tab, 1)
  expect purse(tab) == "50 guilders"
  tab.click("Gate basin")
  expect tab.is_visible("There aren't enough guilders for that until the next harvest.")
  expect purse(tab) == "50 guilders" and tab.is_enabled("Mill ƒ60")
  expect tab.texts(css("#advice")) == ["Now click the basin beside C1 that it will pour into."]
  tab.click("Cancel")
  expect tab.is_disabled("Mill ƒ60")
}

test "a ditch is refused where a mill stands, and keeps its first click" {
  tab = open_tab("/")
  click_all(tab, ["Ditch ƒ5", "Field B2", "Holding basin B1"])
  expect tab.is_visible("A mill already stands there.")
  expect purse(tab) == "210 guilders" and tab.is_disabled("Undo")
  expect tab.texts(css("#advice")) == ["Now click a neighbor of B2."]
}

test "one tool digs a ditch and dams it" {
  tab = open_tab("/")
  click_all(tab, ["Ditch ƒ5", "Field A3"])
  expect tab.texts(css(".offer")) == ["Dam", "Dig", "Dig"]
  tab.click("Field A4")
  expect tab.count(css("#land-3 .ditch")) == 2 and tab.count(css("[data-run='A3 to A4']")) == 1
  click_all(tab, ["Ditch ƒ5", "Field A4", "Field A3"])
  expect tab.count(css("#land-3 .ditch")) == 1 and purse(tab) == "200 guilders"
}

test "a half-made order is dropped by anything else that the player does" {
  tab = open_tab("/")
  click_all(tab, ["Mill ƒ60", "Field C1"])
  expect tab.count(css(".offer")) == 2
  tab.click(each("Cancel", "Mill ƒ60", "Ditch ƒ5", "Field C1"))
  expect tab.count(css(".offer")) == 0
  tab.click("Gate basin")
  expect purse(tab) == "210 guilders"
}

test "a double click makes one basin, and the town can't be made one" {
  tab = open_tab("/")
  click_all(tab, ["Basin ƒ25", "Town A2"])
  expect tab.has_text(css(".toast"), "Only a field can become a basin.")
  click_all(tab, ["Field D1", "Holding basin D1", "Field D2"])
  expect purse(tab) == "185 guilders"
}

test "an offer takes the click itself, since it may lie over a mill" {
  tab = open_tab("/")
  click_all(tab, ["Mill ƒ60", "Field D1"])
  tab.click(css(".offer"))
  expect tab.texts(css(".inspector h2")) == ["Mill from D1 to the gate basin"]
}

test "an offer warns of a mill that would stall" {
  (district, basin, field, offer, warnings) =
    each(("Molenwaard", "C1", "C2", "Lift 96 cm", 0), ("Diepmeer", "A3", "A4", "Lift 158 cm", 1))
  tab = open_tab("/")
  click_all(tab, ["New game", "Start {district}"])
  click_all(tab, ["Basin ƒ25", "Field {basin}", "Mill ƒ60", "Field {field}"])
  expect tab.texts(css(".offer")) == [offer] and tab.count(css(".offer .danger")) == warnings
}

const money = css("#purse, #seed-bill")

test "a crop stays in hand from field to field, and only fields take it" {
  tab = open_tab("/")
  click_all(tab, ["Tulips ƒ20", "Field A1", "Hay ƒ2", "Field D5"])
  click_all(tab, ["Town A2", "Holding basin B1", "Gate basin"])
  expect tab.count(css(".toast"), showing: "Only a field can grow a crop.") > 0
  expect tab.is_visible("Click one field after another to plan hay. Sowing is in the coming hour.")
  expect tab.texts(money) == ["210 guilders", "Plans cost ƒ22"]
    and tab.count(css(".plan-mark")) == 2
  play_for(tab, 1)
  click_all(tab, ["Grain", "Field A1"])
  expect tab.is_visible("Click one field after another to plan grain. Sowing is next spring.")
  expect tab.texts(money) == ["188 guilders", "Plans cost ƒ2"]
  expect tab.texts(css("#crop")) == ["Tulips, 0 sacks so far"]
  click_all(tab, ["Done", "Field D5"])
  expect tab.texts(money) == ["188 guilders", "Plans cost ƒ2"]
  click_all(tab, ["Basin ƒ25", "Field D5"])
  expect tab.texts(money) == ["163 guilders", "Plans cost ƒ0"]
}

test "a finger can plan one field after another" {
  set_time_limit(120s)
  tab = open_window(390, 700, true)
  for target in ["Hay ƒ2", "Field C2", "Field D2", "Field D5"] { tab.tap(target) }
  expect tab.texts(css("#seed-bill")) == ["Plans cost ƒ6"]
}

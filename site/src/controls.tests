import test_tabs { css, open_tab }

with test_tabs

test "a basin and two mills make a chain" {
  tab = open_tab("/")
  for target in ["Basin ƒ25", "Field D1", "Mill ƒ60", "Field D2"] { tab.click(target) }

  // Both plots hold 45 units, and their ground is at -164 and -88.
  expect tab.texts(css(".offer")) == ["Lift 76 cm"]
  for target in ["Holding basin D1", "Mill ƒ60", "Holding basin D1", "Gate basin"] {
    tab.click(target)
  }

  expect tab.count(css(".map .mill")) == 5
  expect tab.texts(css(".inspector h2")) == ["Mill from D1 to the gate basin"]
  expect tab.texts(css("#purse")) == ["65 guilders"]
}

test "a mill can't be started where there's no basin to pour into" {
  tab = open_tab("/")
  for target in ["Mill ƒ60", "Field D4"] { tab.click(target) }
  expect tab.has_text(css(".toast"), "A mill has to pour into a basin.")
  expect tab.is_visible("Click the plot that the mill will drain.")
}

test "a second click that's too far away costs nothing, and can be made again" {
  tab = open_tab("/")
  for target in ["Mill ƒ60", "Field D1", "Holding basin B1"] { tab.click(target) }
  expect tab.has_text(css(".toast"), "Those two plots don't share a border.")
  expect tab.texts(css("#purse")) == ["210 guilders"]
  tab.click("Gate basin")
  expect tab.texts(css("#purse")) == ["150 guilders"]
}

test "one tool digs a ditch and dams it" {
  tab = open_tab("/")
  for target in ["Ditch ƒ5", "Field A3"] { tab.click(target) }
  expect tab.texts(css(".offer")) == ["Dam", "Dig", "Dig"]
  tab.click("Field A4")
  expect tab.count(css("#land-3 .ditch")) == 2 and tab.count(css("[data-run='A3 to A4']")) == 1
  for target in ["Ditch ƒ5", "Field A4", "Field A3"] { tab.click(target) }
  expect tab.count(css("#land-3 .ditch")) == 1 and tab.texts(css("#purse")) == ["200 guilders"]
}

test "a half-made order is dropped by anything else that the player does" {
  tab = open_tab("/")
  for target in ["Mill ƒ60", "Field C1"] { tab.click(target) }
  expect tab.count(css(".offer")) == 2
  tab.click(each("Cancel", "Mill ƒ60", "Ditch ƒ5", "Field C1"))
  expect tab.count(css(".offer")) == 0
  tab.click("Gate basin")
  expect tab.texts(css("#purse")) == ["210 guilders"]
}

test "a double click makes one basin, and the town can't be made one" {
  tab = open_tab("/")
  for target in ["Basin ƒ25", "Town A2"] { tab.click(target) }
  expect tab.has_text(css(".toast"), "Only a field can become a basin.")
  for target in ["Field D1", "Holding basin D1", "Field D2"] { tab.click(target) }
  expect tab.texts(css("#purse")) == ["185 guilders"]
}

test "a tool that the player can't pay for is disabled" {
  tab = open_tab("/")
  for (from, to) in [
    ("Field C1", "Gate basin"), ("Field D1", "Gate basin"), ("Field C1", "Holding basin B1"),
  ] {
    for target in ["Mill ƒ60", from, to] { tab.click(target) }
  }

  expect tab.is_disabled("Mill ƒ60") and not tab.is_disabled("Basin ƒ25")
}

test "an offer takes the click itself, since it may lie over a mill" {
  tab = open_tab("/")
  for target in ["Mill ƒ60", "Field D1"] { tab.click(target) }
  tab.click(css(".offer"))
  expect tab.texts(css(".inspector h2")) == ["Mill from D1 to the gate basin"]
}

test "an offer warns of a mill that would stall" {
  (district, basin, field, offer, warnings) =
    each(("Molenwaard", "C1", "C2", "Lift 96 cm", 0), ("Diepmeer", "A3", "A4", "Lift 158 cm", 1))
  tab = open_tab("/")
  tab.click("New game")
  tab.click("Start {district}")
  tab.click("Basin ƒ25")
  tab.click("Field {basin}")
  tab.click("Mill ƒ60")
  tab.click("Field {field}")
  expect tab.texts(css(".offer")) == [offer] and tab.count(css(".offer .danger")) == warnings
}

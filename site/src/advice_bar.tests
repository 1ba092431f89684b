import test_tabs { BrowserTab, css, open_tab, wait }

with test_tabs

test "the advice leads a new player from turning mills to building a chain" {
  tab = open_tab("/")
  line = css("#advice")
  expect tab.has_text(line, "3 mills are off the wind.")
  for mill in ["A1 to the gate basin", "B1 to the gate basin"] { tab.click("Mill from {mill}") }
  expect tab.has_text(line, "1 mill is off the wind.")
  tab.click("Mill from B2 to B1")
  expect tab.has_text(line, "Water can't reach the gate from C1, C2, C3 and 7 more.")
  for target in [
    "Basin ƒ25", "Field D1", "Mill ƒ60", "Field D2", "Holding basin D1", "Mill ƒ60",
    "Holding basin D1", "Gate basin",
  ] {
    tab.click(target)
  }

  expect tab.has_text(line, "Water can't reach the gate from C1.")
  for target in ["Mill ƒ60", "Field C1", "Gate basin"] { tab.click(target) }
  expect tab.texts(line) == ["All is well. Press Play to let the tides run."]
}

const lines = css("#advice, #warning")
const warning = css("#warning")

const first_mills: List<Text> = [
  "Mill from A1 to the gate basin",
  "Mill from B1 to the gate basin",
  "Mill from B2 to B1",
]

fn play_for(tab: BrowserTab, hours: Int) {
  tab.click("Play")
  wait(800ms * hours + 100ms)
  tab.click("Pause")
}

test "a field that drains away from gentle mills is cured by a dam, and then by waiting" {
  tab = open_tab("/")
  for target in [
    "Basin ƒ25", "Field D1", "Mill ƒ60", "Field D2", "Holding basin D1", "Mill ƒ60",
    "Holding basin D1", "Gate basin", "Ditch ƒ5", "Field C1", "Field C2", "Ditch ƒ5", "Field A3",
    "Field B3",
  ] {
    tab.click(target)
  }

  for mill in first_mills + ["Mill from D2 to D1", "Mill from D1 to the gate basin"] {
    for target in [mill, "Gentle"] { tab.click(target) }
  }

  play_for(tab, 4)

  // C1 is parched too, but it's clay.
  expect tab.texts(lines) == [
    "Only the peat needs watching. Press Play to let the tides run.",
    "A3 is sinking for good. Dam the ditch between A3 and B3.",
  ]
  for target in ["Ditch ƒ5", "Field A3"] { tab.click(target) }
  expect tab.texts(css(".inspector dd"))[0] == "18 units"
  expect tab.texts(lines)
    == ["Now click a neighbor of A3.", "A3 is sinking for good. Dam the ditch between A3 and B3."]
  tab.click("Field B3")
  expect tab.texts(warning)
    == ["A3 is sinking for good. The land has to wait for water to come back."]
  play_for(tab, 2)
  expect tab.count(warning) == 0
}

test "sinking is warned of beside other advice, and each mill that causes it is named in turn" {
  tab = open_tab("/")
  for mill in first_mills {
    for target in [mill, "Hire a miller ƒ40"] { tab.click(target) }
  }

  play_for(tab, 4)
  sinking = "A1 and B2 are sinking for good."
  expect tab.texts(lines) == [
    "Water can't reach the gate from C1, C2, C3 and 7 more. Lift it there with mills, by way of a basin if it's deep.",
    "{sinking} Set the mill from A1 to the gate basin to Gentle.",
  ]
  for field in ["Field A1", "Field B2"] {
    tab.click(field)
    expect tab.texts(css(".inspector dd"))[0] == "21 units"
  }

  for target in ["Mill from A1 to the gate basin", "Gentle"] { tab.click(target) }
  expect tab.texts(warning) == ["{sinking} Set the mill from B2 to B1 to Gentle."]

  // The mill from B1 is still at Full, but it draws from a basin.
  for target in ["Mill from B2 to B1", "Gentle"] { tab.click(target) }
  expect tab.texts(warning) == ["{sinking} The land has to wait for water to come back."]
}

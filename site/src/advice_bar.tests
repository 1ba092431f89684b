import test_tabs { css, open_tab }

test "the advice leads a new player from turning mills to building a chain" with test_tabs {
  tab = open_tab("/")
  line = css("#advice")
  expect tab.has_text(line, "3 mills are off the wind.")
  for mill in ["A1 to the gate basin", "B1 to the gate basin"] { tab.click("Mill from {mill}") }
  expect tab.has_text(line, "1 mill is off the wind.")
  tab.click("Mill from B2 to B1")
  expect tab.has_text(line, "Water can't reach the gate from C1, C2, C3 and 7 more.")
  for target in [
    "Basin ƒ25", "Field D1", "Mill ƒ60", "Field D2", "Holding basin D1", "Mill ƒ60",
    "Holding basin D1", "Gate basin",
  ] {
    tab.click(target)
  }

  expect tab.has_text(line, "Water can't reach the gate from C1.")
  for target in ["Mill ƒ60", "Field C1", "Gate basin"] { tab.click(target) }
  expect tab.texts(line) == ["All is well. Press Play to let the tides run."]
}

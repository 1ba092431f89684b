import test_tabs { css, open_tab, wait }
import ../page_helpers { b2_mill }

with test_tabs

test "the section follows the row that's picked, by a tab, a plot or a mill" {
  tab = open_tab("/")
  tab.click("Row C")
  expect tab.texts(css(".fall")) == ["C1", "C2", "C3", "C4", "C5"]
  expect tab.count(css(".mill-side")) == 0
  tab.click("Field D4")
  tab.click("Gate basin")
  expect tab.texts(css(".fall"))[0] == "D1"
  tab.click(b2_mill)

  // The water stands at -157 in B2, -119 in B1 and -50 in the gate basin.
  expect tab.texts(css(".mill-side")) == ["lift 69 cm", "lift 38 cm"]
}

test "ground and water are drawn at their heights, at 25 pixels to the meter down from +220" {
  tab = open_tab("/")
  tab.click("Row D")
  expect tab.attribute(css("#slice-20 .peat"), "y") == "101"
  expect tab.attribute(css("#slice-20 .peat"), "height") == "44"
  expect tab.attribute(css("#slice-20 .water"), "y") == "109.75"
  expect tab.attribute(css(".section .sea .water"), "y") == "37.5"
  expect tab.attribute(css(".section .gate_basin .water"), "y") == "67.5"
}

test "the gate opens as the tide falls below the basin" {
  tab = open_tab("/")
  labels = css("#sea-level, #gate, #basin-level")
  tab.click("Play")
  wait(3400ms)
  expect tab.texts(labels) == ["Sea −35 cm", "Gate shut", "Basin −49 cm"]
  wait(800ms)
  expect tab.texts(labels) == ["Sea −60 cm", "Gate open", "Basin −48 cm"]
}

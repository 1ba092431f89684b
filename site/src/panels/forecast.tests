import test_tabs { css, open_tab, wait }

with test_tabs

test "the forecast has each tide's wind, the spring's nine hours of rain and the sea" {
  tab = open_tab("/")
  expect tab.texts(css(".wind-mark")) == ["S", "SE", "E", "SE"]

  // The tenth is the storm's first hour, at the far edge.
  expect tab.count(css(".shower")) == 10 and tab.attribute(css(".shower[x='18']"), "height") == "5"
  expect (tab.attribute(css(".tide"), "d") else "").starts_with("M0.0 70.5L6.0 73.0")
  expect tab.attribute(css(".basin-line"), "d") == "M0 100.5h288"
  tab.click("Play")
  wait(10s)
  expect tab.texts(css(".wind-mark")) == ["SE", "E", "SE", "W"]
  expect tab.texts(css("#wind")) == ["Strong wind from the southeast"]
}

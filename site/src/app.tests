import test_tabs { css, open_tab, wait }

with test_tabs

test "time passes only while the game is playing, at the speed that's chosen" {
  tab = open_tab("/")
  wait(1m)
  expect tab.texts(css("#date")) == ["Year 1 of 8 · Spring"]
  tab.click("Play")
  wait(19s)
  expect tab.texts(css("#date")) == ["Year 1 of 8 · Spring"]
  wait(400ms)
  tab.click("Pause")
  wait(1m)
  expect tab.texts(css("#date")) == ["Year 1 of 8 · Summer"]
  tab.click("4×")
  tab.click("Play")
  wait(4900ms)
  expect tab.texts(css("#date")) == ["Year 1 of 8 · Storm"]
}

test "the gate is drawn shut at high tide, and open once the sea is under the basin" {
  tab = open_tab("/")
  tab.click("Play")
  wait(3400ms)
  expect tab.count(css(".map .gate.open")) == 0
  wait(800ms)
  expect tab.count(css(".map .gate.open")) == 1
}

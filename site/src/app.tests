import json
import test_tabs { css, open_tab, wait }
import ./rules/game

with test_tabs

test "time passes only while the game is playing, at the speed that's chosen" {
  tab = open_tab("/")
  wait(1m)
  expect tab.texts(css("#date")) == ["Year 1 of 8 · Spring"]
  tab.click("Play")
  wait(19s)
  expect tab.texts(css("#date")) == ["Year 1 of 8 · Spring"]
  wait(400ms)
  tab.click("Pause")
  wait(1m)
  expect tab.texts(css("#date")) == ["Year 1 of 8 · Summer"]
  tab.click("4×")
  tab.click("Play")
  wait(4900ms)
  expect tab.texts(css("#date")) == ["Year 1 of 8 · Storm"]
}

test "the gate is drawn shut at high tide, and open once the sea is under the basin" {
  tab = open_tab("/")
  tab.click("Play")
  wait(3400ms)
  expect tab.count(css(".map .gate.open")) == 0
  wait(800ms)
  expect tab.count(css(".map .gate.open")) == 1
}

test "the board fits a laptop's screen, and a phone's width" {
  set_time_limit(120s)
  tab = open_tab("/")
  tab.resize(1280, 800)
  tab.click("Mill from A1 to the gate basin")
  expect tab.bounding_box(css(".page")).height == 800.0
  tab.resize(390, 800)
  expect not tab.overflows_horizontally(css("html"))
}

test "clicking at random never breaks the page" {
  set_time_limit(5m)
  open_tab("/").run_random_steps(150)
}

test "the keyboard can reach every tooltip, on the board and in the report" {
  var game = game.Game(:molenwaard)
  hours = each(0, 768)
  for _ in 0..hours { game.advance() }
  tab = open_tab("/")
  tab.click("Mill from A1 to the gate basin")
  tab.store(:local, "game", json.encode(game))
  expect tab.count(css("[data-tip]")) > 0
  expect tab.count(css("[data-tip]:not(button, [tabindex='0'])")) == 0
}

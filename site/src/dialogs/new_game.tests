import json
import test_tabs { css, open_tab, wait }
import ../rules/game { Game }

with test_tabs

const warning = "Starting one gives up the game that you're playing."

test "the chooser stops the clock, and warns only if there's a game to lose" {
  tab = open_tab("/")
  tab.click("New game")
  expect not tab.is_visible(warning)
  for target in ["Go back", "Play"] { tab.click(target) }
  wait(2s)
  tab.click("New game")
  wait(1m)
  expect tab.is_visible(warning)
  tab.click("Go back")
  expect tab.texts(css("#date")) == ["Year 1 of 8 · Spring"]
}

test "a new game keeps nothing of a half-made order" {
  tab = open_tab("/")
  for target in ["Play", "Mill ƒ60", "Field C1", "New game", "Start Diepmeer", "Gate basin"] {
    tab.click(target)
  }

  expect tab.texts(css("#purse")) == ["360 guilders"] and tab.is_visible("Play")
  expect tab.count(css(".map .mill")) == 1
}

test "a finished game is recorded for its own district" {
  var game = Game(:veenhoek)
  for _ in 0..767 { game.advance() }
  tab = open_tab("/")
  tab.store(:local, "game", json.encode(game))
  tab.click("Play")
  wait(1s)
  tab.reload()
  tab.click("Play again")
  expect tab.texts(css(".best")) == ["Not finished yet", "Not finished yet", "Best: ☆☆☆ 3 sacks"]
  expect not tab.is_visible(warning)
  tab.click("Start Veenhoek")
  expect tab.texts(css("#date")) == ["Year 1 of 8 · Spring"]
}

test "a new game is saved before anything has been done in it" {
  tab = open_tab("/")
  for target in ["Basin ƒ25", "Field D1", "New game", "Start Diepmeer"] { tab.click(target) }
  tab.reload()
  expect tab.texts(css("#purse, .inspector h2")) == ["360 guilders", "Diepmeer"]
}

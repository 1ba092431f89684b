import json
import test_tabs { css, open_blank_tab, role, wait }
import ../rules/calendar { Season }
import ../rules/game { Game }
import ../rules/players { good_plan, play, with_old_goal }

with test_tabs

fn open_game(game: Game) -> test_tabs.BrowserTab {
  tab = open_blank_tab()
  tab.store(:local, "game", json.encode(game))
  tab.visit("/")
  tab
}

test "the report comes with the last harvest, and the clock stops" {
  var game = Game(:veenhoek)
  for _ in 0..767 { game.advance() }
  tab = open_game(game)
  expect tab.count(css(".report")) == 0 and tab.is_visible("Town has flooded")
  tab.click("Play")
  wait(10s)
  expect tab.is_visible("The land stands, but the barns are short") and tab.is_visible("☆☆☆")
  expect tab.texts(css(".outcome")) == [
    "3 of the 1,800 sacks needed.",
    "The land fell 0 cm on average, against a limit of 10.",
    "The town was flooded for 712 hours.",
  ]
  expect tab.texts(css("tbody tr:last-child > *")) == ["8", "0", "0", "96"]
  expect tab.count(css(".clock")) == 0
}

test "the section draws each field's harvests and its fall, and the table adds them up" {
  set_time_limit(120s)
  game = with_old_goal(play(:molenwaard, good_plan(:molenwaard), Season.all))
  tab = open_game(game)
  expect tab.is_visible("Full barns, paid for with the land itself") and tab.is_visible("★★☆")
  reversed = game.polder.reversed_ditches().size
  expect tab.is_visible(
    "The deepest fall was {game.harvests[7].sunk.sorted()[20]} cm, and {reversed} ditches now slope the other way."
  )
  tab.click("Row B")
  sunk = game.polder.plots[8].sunk
  expect tab.texts(css("#slice-8 .fall")) == ["B3 fell {sunk} cm"]
  expect tab.attribute(css("#slice-8 .lost"), "height")?.to_float() == F64(sunk * 60) / 100.0

  // B3 began at -125, which is 415 cm under the top of the drawing.
  first_line = F64((415 + game.harvests[0].sunk[8]) * 60) / 100.0
  expect tab.count(css("#history-8 .old-ground[d='M0 {first_line}h124']")) == 1
  var total = 0
  for year, harvest in game.harvests {
    total += harvest.sacks[8]
    expect tab.attribute(css("#history-8 .sheaf[x='{15 + year * 12}']"), "height")
      == "{harvest.sacks[8] * 4}"
    cells = [year + 1, harvest.sacks.sum(), (harvest.sunk.sum() + 19) / 20, 0]
    expect tab.texts(css("tbody tr:nth-child({year + 1}) > *")) == cells.map(cell => "{cell}")
  }

  expect tab.texts(css("#history-8 text")) == ["{total} sacks"]
  expect tab.texts(css("#history-6 text")) == ["Holding basin"]
}

test "the keyboard can find out what a field yielded in each year" {
  var game = Game(:molenwaard)
  for _ in 0..768 { game.advance() }
  tab = open_game(game)
  tab.focus("Row B")
  for _ in 0..2 { tab.press("tab") }
  wait(1s)
  expect tab.texts(role(:tooltip)) == ["Sacks from B2, year by year: 15, 11, 0, 0, 0, 0, 0, 0"]
}

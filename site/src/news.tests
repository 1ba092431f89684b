import test_tabs { becomes_true, css, open_tab, wait }
import ./page_helpers { b1_mill, b2_mill, click_all, hire_millers, open_game, purse }
import ./rules/game_helpers { game_at, mixed_farm, plans, three_millers }
import ./rules/score

with test_tabs

test "a harvest is announced, paid for and counted toward the goal" {
  game = game_at(:molenwaard, 96)
  (sacks, fall) = (game.harvests[0].sacks.sum(), score.of(game).fall)
  tab = open_tab("/")
  expect tab.texts(css(".goals li")) == ["0 of 1,850 sacks", "Sunk 0 cm, limit 15", "Town dry"]
  tab.click("Play")
  wait(77s)
  expect tab.is_visible("Harvest 1: {sacks} sacks, which earned ƒ{sacks}.")
  expect purse(tab) == "{210 + sacks} guilders"
  expect tab.texts(css(".goals li"))
    == ["{sacks} of 1,850 sacks", "Sunk {fall} cm, limit 15", "Town dry"]
}

test "a ditch that sinking has turned round is announced and marked" {
  tab = open_tab("/")
  hire_millers(tab, [b2_mill, b1_mill])
  tab.click("Play")
  expect tab.count(css(".ditch.reversed")) == 0
  expect becomes_true(1m, () => tab.count(css(".toast")) == 1)
  expect tab.has_text(css(".toast"), "the ditch between B3 and B4 now slopes the other way")
  expect tab.count(css("#land-8 .ditch.reversed")) == 1

  // B3 began as the higher of the two, at -125 against -129.
  tab.click("Field B3")
  expect tab.texts(css(".inspector dd"))[2] == "−140 cm"
  tab.click("Field B4")
  expect tab.texts(css(".inspector dd"))[2] == "−139 cm"
}

test "a harvest that went on repairs is announced with what was left" {
  tab = open_tab("/")
  click_all(tab, ["New game", "Start Veenhoek", "Play"])
  wait(77s)
  expect tab.is_visible("Harvest 1: 3 sacks, which earned ƒ0 after repairs to the town.")
  expect purse(tab) == "350 guilders"
}

test "a field that goes short of seed is announced, and gets its seed after the harvest's pause" {
  set_time_limit(120s)
  orders = three_millers + plans(:tulips, [1, 3, 4, 5, 7]) + plans(:hay, [20])
  tab = open_game(game_at(:molenwaard, 0, orders: orders))
  click_all(tab, ["Field B2", "Play"])
  wait(1700ms)
  figures = css("#purse, #crop, .plan [aria-pressed=true]")
  expect tab.texts(figures) == ["8 guilders", "Grain, 0 sacks so far", "Tulips ƒ20"]
  expect tab.count(css(".toast")) == 1
  expect tab.is_visible("1 field went short of seed, and got grain.")
  wait(76s)
  expect tab.is_visible("Harvest 1: 189 sacks, which earned ƒ189.")
  wait(1m)
  expect tab.texts(figures) == ["197 guilders", "Not sown yet", "Tulips ƒ20"]
  tab.click("Play")
  wait(900ms)
  expect tab.texts(figures) == ["95 guilders", "Tulips, 0 sacks so far", "Tulips ƒ20"]
  expect tab.count(css(".toast")) == 0
}

test "the fields that go short are counted, without those that were served after them" {
  tab = open_game(mixed_farm())
  tab.click("Play")
  wait(900ms)
  expect tab.is_visible("11 fields went short of seed, and got grain.")
  expect purse(tab) == "1 guilder"
}

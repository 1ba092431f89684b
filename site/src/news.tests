import test_tabs { becomes_true, css, open_tab, wait }
import ./rules/score

with test_tabs

test "a harvest is announced, paid for and counted toward the goal" {
  var game = Game(:molenwaard)
  for _ in 0..96 { game.advance() }
  (sacks, fall) = (game.harvests[0].sacks.sum(), score.of(game).fall)
  tab = open_tab("/")
  expect tab.texts(css(".goals li")) == ["0 of 1,850 sacks", "Sunk 0 cm, limit 15", "Town dry"]
  tab.click("Play")
  wait(77s)
  expect tab.is_visible("Harvest 1: {sacks} sacks, which earned ƒ{sacks}.")
  expect tab.texts(css("#purse")) == ["{210 + sacks} guilders"]
  expect tab.texts(css(".goals li"))
    == ["{sacks} of 1,850 sacks", "Sunk {fall} cm, limit 15", "Town dry"]
}

test "a ditch that sinking has turned round is announced and marked" {
  tab = open_tab("/")
  for target in [
    "Mill from B2 to B1",
    "Hire a miller ƒ40",
    "Mill from B1 to the gate basin",
    "Hire a miller ƒ40",
    "Play",
  ] {
    tab.click(target)
  }

  expect tab.count(css(".ditch.reversed")) == 0
  expect becomes_true(1m, () => tab.count(css(".toast")) == 1)
  expect tab.has_text(css(".toast"), "the ditch between B3 and B4 now slopes the other way")
  expect tab.count(css("#land-8 .ditch.reversed")) == 1

  // B3 began as the higher of the two, at -125 against -129.
  tab.click("Field B3")
  expect tab.texts(css(".inspector dd"))[2] == "−140 cm"
  tab.click("Field B4")
  expect tab.texts(css(".inspector dd"))[2] == "−139 cm"
}

test "a harvest that went on repairs is announced with what was left" {
  tab = open_tab("/")
  for target in ["New game", "Start Veenhoek", "Play"] { tab.click(target) }
  wait(77s)
  expect tab.is_visible("Harvest 1: 3 sacks, which earned ƒ0 after repairs to the town.")
  expect tab.texts(css("#purse")) == ["350 guilders"]
}

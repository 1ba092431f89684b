import test_tabs { css, open_tab }
import ../page_helpers { a1_mill, click_all, open_game, play_for }
import ../rules/game_helpers { braked_farm, wait_until }

with test_tabs

test "a field, a clay field and the basins each show their own figures" {
  tab = open_tab("/")
  figures = css(".inspector dd")
  tab.click("Field D5")
  expect tab.texts(figures)
    == ["45 units", "−219 cm", "−184 cm", "0 cm", "176 cm of peat", "Not sown yet"]
  tab.click("Field C1")
  expect tab.is_visible("Clay, which can't sink")
  tab.press_in("Gate basin", "enter")
  expect tab.texts(figures) == ["200 units", "−50 cm", "+70 cm"]
  tab.click("Holding basin B1")
  expect tab.is_visible("It has room for 155 more units.")
}

test "the details go back to the district's when another tab pulls down the chosen mill" {
  (first, second) = (open_tab("/"), open_tab("/"))
  first.click(a1_mill)
  click_all(second, [a1_mill, "Pull down +ƒ30"])
  expect first.texts(css("#purse, .inspector h2")) == ["240 guilders", "Molenwaard"]
}

test "the town's panel and the top bar say so in the hour that the town floods" {
  var game = braked_farm()
  wait_until(edit game, 62)
  tab = open_game(game)
  tab.click("Town A2")
  state = css(".goals li:last-child, #prospects")
  expect tab.texts(state) == ["Town dry", "Soggy. The streets are above water."]
  play_for(tab, 1)
  expect tab.texts(state) == ["Town has flooded", "Flooded. Repairs will come out of the harvest."]
  expect tab.texts(css(".inspector dd"))[0] == "82 units"
}

import test_tabs { css, open_tab, wait }
import ./page_helpers {
  a1_mill, click_all, first_mills, hire_millers, open_game, plan_fields, purse, store_game,
}
import ./rules/game_helpers { game_at, mixed_farm, play_until }

with test_tabs

test "the first year in README.md goes as it's shown there" {
  set_time_limit(120s)
  tab = open_tab("/")
  hire_millers(tab, first_mills)
  expect purse(tab) == "90 guilders"
  plan_fields(tab, "Tulips ƒ20", ["A1", "A3", "A4", "A5"])
  plan_fields(tab, "Hay ƒ2", ["D1", "D2", "D3", "D4", "D5"])
  click_all(tab, ["Done", "Play"])
  wait(1s)
  expect purse(tab) == "0 guilders"
  wait(76s)
  expect tab.is_visible("Harvest 1: 218 sacks, which earned ƒ218.")
  expect tab.is_visible("Play") and tab.is_visible("Sunk 7 cm, limit 15")
}

test "the board fits a laptop's screen, and a phone's width" {
  set_time_limit(120s)
  tab = open_tab("/")
  tab.resize(1280, 800)
  tab.click(a1_mill)
  expect tab.bounding_box(css(".page")).height == 800.0
  tab.resize(390, 800)
  expect not tab.overflows_horizontally(css("html"))
}

test "the map stays put as a crop is picked up and fields are planned, on a laptop or a phone" {
  set_time_limit(5m)
  var farm = mixed_farm()
  play_until(edit farm, 175)
  tab = open_game(farm)
  for (width, height) in [(1280, 800), (1366, 650), (601, 700), (320, 568)] {
    tab.resize(width, height)
    tab.click("Town A2")
    size = tab.bounding_box(css(".stage")).height

    // B2's panel is the longest, since its peat is shrinking.
    click_all(tab, ["Tulips ƒ20", "Field B2"])
    expect tab.has_text(css("#prospects"), "shrinking") and tab.count(css("#last-year")) == 1
    expect tab.bounding_box(css(".stage")).height == size
    expect not tab.overflows_horizontally(css("html, .toolbar, .inspector"))
    if height == 800 { expect tab.bounding_box(css(".page")).height == 800.0 }
    tab.click("Done")
  }
}

test "clicking at random never breaks the page" {
  set_time_limit(5m)
  open_tab("/").run_random_steps(150)
}

test "the keyboard can reach every tooltip, on the board and in the report" {
  game = game_at(:molenwaard, each(0, 768))
  tab = open_tab("/")
  tab.click(a1_mill)
  store_game(tab, game)
  expect tab.count(css("[data-tip]")) > 0
  expect tab.count(css("[data-tip]:not(button, [tabindex='0'])")) == 0
}

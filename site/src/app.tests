import test_tabs { css, open_blank_tab, open_tab, wait }
import ./page_helpers { a1_mill, click_all, open_game, open_save, store_game }
import ./rules/game_helpers { game_at, mixed_farm, play_until }

with test_tabs

test "time passes only while the game is playing, at the speed that's chosen" {
  tab = open_tab("/")
  wait(1m)
  expect tab.texts(css("#date")) == ["Year 1 of 8 · Spring"]
  tab.click("Play")
  wait(19s)
  expect tab.texts(css("#date")) == ["Year 1 of 8 · Spring"]
  wait(400ms)
  tab.click("Pause")
  wait(1m)
  expect tab.texts(css("#date")) == ["Year 1 of 8 · Summer"]
  tab.click("4×")
  tab.click("Play")
  wait(4900ms)
  expect tab.texts(css("#date")) == ["Year 1 of 8 · Storm"]
}

test "the gate is drawn shut at high tide, and open once the sea is under the basin" {
  tab = open_tab("/")
  tab.click("Play")
  wait(3400ms)
  expect tab.count(css(".map .gate.open")) == 0
  wait(800ms)
  expect tab.count(css(".map .gate.open")) == 1
}

test "the board fits a laptop's screen, and a phone's width" {
  set_time_limit(120s)
  tab = open_tab("/")
  tab.resize(1280, 800)
  tab.click(a1_mill)
  expect tab.bounding_box(css(".page")).height == 800.0
  tab.resize(390, 800)
  expect not tab.overflows_horizontally(css("html"))
}

test "the map stays put as a crop is picked up and fields are planned, on a laptop or a phone" {
  set_time_limit(5m)
  var farm = mixed_farm()
  play_until(edit farm, 175)
  tab = open_game(farm)
  for (width, height) in [(1280, 800), (1366, 650), (601, 700), (320, 568)] {
    tab.resize(width, height)
    tab.click("Town A2")
    size = tab.bounding_box(css(".stage")).height

    // B2's panel is the longest, since its peat is shrinking.
    click_all(tab, ["Tulips ƒ20", "Field B2"])
    expect tab.has_text(css("#prospects"), "shrinking") and tab.count(css("#last-year")) == 1
    expect tab.bounding_box(css(".stage")).height == size
    expect not tab.overflows_horizontally(css("html, .toolbar, .inspector"))
    if height == 800 { expect tab.bounding_box(css(".page")).height == 800.0 }
    tab.click("Done")
  }
}

test "messages cover neither the water book on a laptop nor the tools on a phone" {
  set_time_limit(5m)
  tab = open_save("not a game")
  tab.press("2")
  for _ in 0..3 { tab.press_in("Town A2", "enter") }
  for (width, height) in [
    (1280, 800), (1366, 650), (1001, 700), (844, 390), (390, 800), (320, 568),
  ] {
    tab.resize(width, height)
    for place in ["Help", "Pause after each harvest"] {
      tab.focus(place)
      spared = tab.bounding_box(css(if width > 1000 { ".water-book" } else { ".toolbar" }))
      for message in tab.bounding_boxes(css(".toast")) {
        expect not message.overlaps(spared)
        expect message.x >= 0.0 and message.x + message.width <= F64(width)
      }
    }
  }
}

test "clicking at random never breaks the page" {
  set_time_limit(5m)
  open_tab("/").run_random_steps(150)
}

test "the keyboard can reach every tooltip, on the board and in the report" {
  game = game_at(:molenwaard, each(0, 768))
  tab = open_tab("/")
  tab.click(a1_mill)
  store_game(tab, game)
  expect tab.count(css("[data-tip]")) > 0
  expect tab.count(css("[data-tip]:not(button, [tabindex='0'])")) == 0
}

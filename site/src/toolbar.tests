import test_tabs { css, open_tab, wait }
import ./page_helpers {
  click_all, ditches, first_mills, hire_millers, open_game, open_window, plan_fields, purse,
}
import ./rules/game_helpers { game_at }

with test_tabs

test "Undo and the six tools are whole on the screen, and its message covers none on a phone" {
  set_time_limit(5m)
  tab = open_window(390, 800, true)
  for width in [390, 320, 375, 768, 841, 1001, 1280] {
    tab.resize(width, 800)
    for target in ["Ditch ƒ5", "Field B2"] { tab.tap(target) }
    tab.tap(css(".offer", text: "Dam"))
    expect purse(tab) == "205 guilders" and ditches(tab, 7) == 0
    tab.tap("Undo")
    expect purse(tab) == "210 guilders" and ditches(tab, 7) == 1
    expect tab.is_visible("The dam between B2 and B3 was undone.")
    expect not tab.overflows_horizontally(css(".toolbar, .toolbar button"))
    buttons = tab.bounding_boxes(css(".toolbar button"))
    others = tab.bounding_boxes(css(if width > 1000 { ".toast, .plot-name" } else { ".toast" }))
    expect buttons.size == 7
    for index, box in buttons {
      expect box.x >= 0.0 and box.x + box.width <= F64(width) and box.y + box.height <= 800.0
      expect box.width >= 30.0 and not (others + buttons[..index]).any(other => other.overlaps(box))
    }

    tab.tap("Dismiss")
    wait(1s)
  }
}

test "the keys still work once a click on Undo has disabled it" {
  set_time_limit(120s)
  tab = open_tab("/")
  click_all(tab, ["Basin ƒ25", "Field C3"])

  // Asking for a box moves the test to Chromium, which gives a disabled button no keys.
  expect tab.bounding_box("Undo").width > 0.0
  tab.click("Undo")
  tab.press("p")
  expect tab.is_visible("Pause")
}

test "a tool that the player can't pay for is disabled" {
  tab = open_tab("/")
  for (from, to) in [
    ("Field C1", "Gate basin"), ("Field D1", "Gate basin"), ("Field C1", "Holding basin B1"),
  ] {
    click_all(tab, ["Mill ƒ60", from, to])
  }

  expect tab.is_disabled("Mill ƒ60") and not tab.is_disabled("Basin ƒ25")
}

test "plans are marked once they cost more than the purse, and can still be made" {
  tab = open_tab("/")
  hire_millers(tab, first_mills)
  plan_fields(tab, "Hay ƒ2", ["D1", "D2", "D3", "D4", "D5"])
  plan_fields(tab, "Tulips ƒ20", ["A1", "A3", "A4", "A5"])
  expect tab.texts(css("#purse, #seed-bill")) == ["90 guilders", "Plans cost ƒ90"]
    and tab.count(css(".too-much")) == 0
  click_all(tab, ["Field B2", "Grain", "Field D1", "Field D2", "Field D3", "Field D4"])
  expect tab.texts(css(".too-much")) == ["Plans cost ƒ102, more than the purse"]
  tab.click("Play")
  wait(900ms)
  expect purse(tab) == "8 guilders" and tab.is_enabled("Tulips ƒ20")
  for (crop, ids) in [("tulips", [1, 3, 4, 5]), ("grain", [7]), ("hay", [20])] {
    for id in ids { expect tab.count(css("#land-{id} .{crop}")) == 1 }
  }
}

test "the plans' cost is shown until the last sowing, and they can be changed after it" {
  tab = open_game(game_at(:molenwaard, 672))
  expect tab.count(css("#seed-bill")) == 1
  tab.click("Play")
  wait(900ms)
  click_all(tab, ["Hay ƒ2", "Field A1"])
  expect tab.count(css("#seed-bill")) == 0 and tab.count(css(".plan-mark")) == 1
  expect tab.has_text(css("#advice"), "The last sowing is over.")
}

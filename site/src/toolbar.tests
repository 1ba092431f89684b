import test_tabs { BoundingBox, BrowserTab, css, open_blank_tab, open_tab, role, wait }
import ./page_helpers {
  a1_mill, click_all, first_mills, hire_millers, open_game, open_window, play_for, purse,
  saved_game,
}
import ./rules/game { Game, from_save }
import ./rules/game_helpers { game_at, plans }
import ./layout_helpers { is_inside, open_with_four_messages, window }

with test_tabs

fn ditches(tab: BrowserTab, id: Int) -> Int { tab.count(css("#land-{id} .ditch")) }

test "U makes a basin a field again, with its ditches, and that's saved" {
  tab = open_tab("/")
  expect tab.is_disabled("Undo")
  tab.press("u")
  expect tab.count(css(".toast")) == 0 and tab.stored(:local, "game") is none
  click_all(tab, ["Basin ƒ25", "Field C3"])
  expect purse(tab) == "185 guilders" and ditches(tab, 13) == 0 and tab.is_enabled("Undo")
  tab.press("u")
  expect tab.is_visible("The basin on C3 was undone.")
  for _ in 0..2 {
    expect tab.is_visible("Field C3") and ditches(tab, 13) == 3
    expect purse(tab) == "210 guilders" and tab.is_disabled("Undo")
    expect saved_game(tab) == Game(:molenwaard)
    tab.reload()
  }
}

test "a field gets its tulips back, and loses only the hours that it was a basin" {
  set_time_limit(120s)
  (late, sacks, comparison, harvest, guilders) = each(
    (0, 24, "Grain would have given 15, hay 6 and tulips 24.", 148, 218),
    (8, 22, "Grain would have given 13, hay 5 and tulips 22.", 145, 215),
  )
  tab = open_tab("/")
  hire_millers(tab, first_mills)
  click_all(tab, ["Field A4", "Plan Tulips ƒ20"])
  play_for(tab, 26)
  figures = css("#purse, #crop, .plan [aria-pressed=true]")
  expect tab.texts(figures) == ["70 guilders", "Tulips, 5 sacks so far", "Tulips ƒ20"]
  click_all(tab, ["Basin ƒ25", "Field A4"])
  expect purse(tab) == "45 guilders"
  if late > 0 { play_for(tab, late) }
  tab.click("Undo")
  expect tab.texts(figures) == ["70 guilders", "Tulips, 5 sacks so far", "Tulips ƒ20"]
  expect ditches(tab, 4) == 2 and saved_game(tab).hour == 26 + late
  play_for(tab, 70 - late)
  expect tab.texts(css("#last-year")) == ["Last year's tulips gave {sacks} sacks. {comparison}"]
  expect tab.is_visible("Harvest 1: {harvest} sacks, which earned ƒ{harvest}.")
  expect purse(tab) == "{guilders} guilders"
}

test "a new mill can be undone for eleven hours, whatever else is ordered, and not for twelve" {
  hours = each(11, 12)
  tab = open_tab("/")
  click_all(tab, ["Mill ƒ60", "Field C1", "Gate basin", "Braked", "Field D5", "Plan Hay ƒ2"])
  click_all(tab, ["Basin ƒ25", "Town A2"])
  expect tab.is_visible("Only a field can become a basin.")
  play_for(tab, hours)
  expect purse(tab) == "148 guilders" and tab.is_disabled("Undo") == (hours == 12)
  tab.press("u")
  expect tab.is_visible("The new mill from C1 to the gate basin was undone.") == (hours == 11)
  expect tab.is_visible("Mill from C1 to the gate basin") == (hours == 12)
  expect purse(tab) == (if hours == 11 { "208 guilders" } else { "148 guilders" })
  expect tab.count(css("#land-20 .hay")) == 1 and saved_game(tab).hour == hours
}

test "a mill that's undone gives back the ditch that it replaced, and that ditch stays" {
  tab = open_tab("/")
  click_all(tab, ["Ditch ƒ5", "Field C1", "Holding basin B1"])
  click_all(tab, ["Mill ƒ60", "Field C1", "Holding basin B1"])
  expect purse(tab) == "145 guilders" and ditches(tab, 6) == 0
  for _ in 0..2 {
    tab.press("u")
    expect not tab.is_visible("Mill from C1 to B1") and ditches(tab, 6) == 1
    expect purse(tab) == "205 guilders" and tab.count(css(".toast")) == 1
  }
}

test "a mill that was pulled down returns with its miller, setting and facing" {
  tab = open_tab("/")
  click_all(tab, [a1_mill, "Hire a miller ƒ40", "Gentle"])
  before = saved_game(tab)
  tab.click("Pull down +ƒ30")
  expect purse(tab) == "200 guilders"
  tab.click("Undo")
  expect tab.is_visible("Pulling down the mill from A1 to the gate basin was undone.")
  expect purse(tab) == "170 guilders" and saved_game(tab) == before
  expect tab.is_visible("Its miller keeps it in the wind.")
  expect tab.texts(css(".inspector [aria-pressed=true]")) == ["Gentle", "S"]
}

test "a miller can be undone without the setting that followed, and a reload ends the offer" {
  tab = open_tab("/")
  click_all(tab, [a1_mill, "Hire a miller ƒ40", "Gentle", "Undo"])
  expect tab.is_visible("Hiring a miller for the mill from A1 to the gate basin was undone.")
  expect tab.is_enabled("Hire a miller ƒ40") and purse(tab) == "210 guilders"
  expect tab.texts(css(".inspector .segmented [aria-pressed=true]")) == ["Gentle"]
  click_all(tab, ["Ditch ƒ5", "Field B2", "Field B3"])
  tab.reload()
  expect ditches(tab, 7) == 0 and purse(tab) == "205 guilders" and tab.is_disabled("Undo")
}

test "Undo leaves the clock running and the tool in hand, and drops a half-made order" {
  tab = open_tab("/")
  click_all(tab, ["Play", "Ditch ƒ5", "Field A3", "Field A4", "Ditch ƒ5", "Field C1"])
  expect tab.is_visible("Now click a neighbor of C1.")
  tab.click("Undo")
  expect tab.is_visible("The ditch between A3 and A4 was undone.")
  expect tab.has_text(css("#advice"), "Click two neighbors")
  wait(2500ms)
  expect tab.is_visible("Pause") and saved_game(tab).hour == 3
}

test "the message says what a field missed while it was a basin" {
  (made, hours, loss, crop) = each(
    (95, 1, "the harvest, so that crop is lost.", "Not sown yet"),
    (96, 1, "the sowing, so it grows grain this year.", "Grain, 0 sacks so far"),
    (95, 2, "the harvest and the sowing, so it starts again with grain.", "Grain, 0 sacks so far"),
  )
  tab = open_game(game_at(:molenwaard, made, orders: plans(:hay, [1])))
  click_all(tab, ["Pause after each harvest", "Basin ƒ25", "Field A1"])
  play_for(tab, hours)
  tab.click("Undo")
  expect tab.is_visible("The basin on A1 was undone. The field missed {loss}")
  expect tab.texts(css("#crop, .plan [aria-pressed=true]")) == [crop, "Hay ƒ2"]
}

test "Undo says why a mill can't be put back, and changes nothing" {
  orders = plans(:tulips, [1, 3, 4, 5, 7, 8, 9, 10, 11, 12, 13])
  tab = open_game(game_at(:molenwaard, 0, orders: orders))
  click_all(tab, [a1_mill, "Pull down +ƒ30"])
  play_for(tab, 1)
  before = saved_game(tab)
  tab.click("Undo")
  expect tab.is_visible(
    "That mill can't be put back, since there aren't enough guilders to hand back its salvage."
  )
  expect purse(tab) == "20 guilders" and saved_game(tab) == before and tab.is_enabled("Undo")
}

test "Undo and the six tools are whole on the screen, and its message covers none on a phone" {
  set_time_limit(5m)
  tab = open_window(390, 800, true)
  for width in [390, 320, 375, 768, 841, 1001, 1280] {
    tab.resize(width, 800)
    for target in ["Ditch ƒ5", "Field B2"] { tab.tap(target) }
    tab.tap(css(".offer", text: "Dam"))
    expect purse(tab) == "205 guilders" and ditches(tab, 7) == 0
    tab.tap("Undo")
    expect purse(tab) == "210 guilders" and ditches(tab, 7) == 1
    expect tab.is_visible("The dam between B2 and B3 was undone.")
    expect not tab.overflows_horizontally(css(".toolbar, .toolbar button"))
    buttons = tab.bounding_boxes(css(".toolbar button"))
    others = tab.bounding_boxes(css(if width > 1000 { ".toast, .plot-name" } else { ".toast" }))
    expect buttons.size == 7
    for index, box in buttons {
      expect box.x >= 0.0 and box.x + box.width <= F64(width) and box.y + box.height <= 800.0
      expect box.width >= 30.0 and not (others + buttons[..index]).any(other => other.overlaps(box))
    }

    tab.tap("Dismiss")
    wait(1s)
  }
}

test "the keys still work once a click on Undo has disabled it" {
  set_time_limit(120s)
  tab = open_tab("/")
  click_all(tab, ["Basin ƒ25", "Field C3"])

  // Asking for a box moves the test to Chromium, which gives a disabled button no keys.
  expect tab.bounding_box("Undo").width > 0.0
  tab.click("Undo")
  tab.press("p")
  expect tab.is_visible("Pause")
}

// Scrolls this share of the way from the page's top to its end.
fn scroll_page(tab: BrowserTab, height: Int, share: F64) {
  page = tab.bounding_box(css(".page"))
  top = (page.height - F64(height)) * share
  tab.scroll_by(css(".page"), 0.0, page.y + top)
  expect (tab.bounding_box(css(".page")).y + top).abs() <= 1.0
}

fn expect_messages_clear(tab: BrowserTab, width: Int, height: Int) {
  buttons = tab.bounding_boxes(css(".toolbar button"))
  expect buttons.size == 7
  spared = if width > 1000 { buttons + tab.bounding_boxes(css("aside .panel")) } else { buttons }
  messages = tab.bounding_boxes(css(".toast"))
  for index, message in messages {
    expect is_inside(message, window(width, height))
    expect not (spared + messages[..index]).any(other => other.overlaps(message))
  }
}

test "in a short window, Undo's message covers no tool, however the page is scrolled" {
  set_time_limit(5m)
  width = each(1100, 1366)
  tab = open_tab("/")
  tab.resize(width, 600)
  click_all(tab, ["Ditch ƒ5", "Field B2", css(".offer", text: "Dam"), "Undo"])
  expect tab.is_visible("The dam between B2 and B3 was undone.")
  for share in [1.0, 0.5, 0.0] {
    scroll_page(tab, 600, share)
    expect_messages_clear(tab, width, 600)
  }

  tab.click("Tulips ƒ20")
  expect tab.texts(css(".toolbar [aria-pressed=true]")) == ["Tulips ƒ20"]
}

test "in a short window, the harvest's message covers no tool and no panel" {
  set_time_limit(5m)
  tab = open_game(game_at(:molenwaard, 95))
  tab.resize(1280, 600)
  play_for(tab, 1)
  expect tab.is_visible("Harvest 1: 109 sacks, which earned ƒ109.")
  expect_messages_clear(tab, 1280, 600)
}

// The sizes lie on both sides of each change of layout.
test "in any window, four messages are in view, and off all that the tools pass over in scrolling" {
  set_time_limit(10m)
  widths: List<Int> = each([1001, 1100, 1279], [1280, 1920, 3440], [320, 601, 1000])
  tab = open_with_four_messages(has_touch: each(false, true))
  for width in widths {
    for height in [375, 500, 600, 799, 800, 899, 900, 1200] {
      tab.resize(width, height)
      scroll_page(tab, height, 0.0)
      expect_messages_clear(tab, width, height)
      lowest = tab.bounding_boxes(css(".toolbar button"))
      scroll_page(tab, height, 1.0)
      expect_messages_clear(tab, width, height)
      messages = tab.bounding_boxes(css(".toast"))
      expect messages.size == 4
      for index, highest in tab.bounding_boxes(css(".toolbar button")) {
        swept = BoundingBox { ..highest, height: lowest[index].y - highest.y + highest.height }
        expect not messages.any(message => message.overlaps(swept))
      }
    }
  }
}

// Where messages stand. news.tests has the tests of what they say.
import test_tabs { BoundingBox, BrowserTab, css, open_tab }
import ./layout_helpers { is_inside, open_with_four_messages, window }
import ./page_helpers { click_all, open_game, open_save, play_for }
import ./rules/game_helpers { game_at }

with test_tabs

// Scrolls this share of the way from the page's top to its end.
fn scroll_page(tab: BrowserTab, height: Int, share: F64) {
  page = tab.bounding_box(css(".page"))
  top = (page.height - F64(height)) * share
  tab.scroll_by(css(".page"), 0.0, page.y + top)
  expect (tab.bounding_box(css(".page")).y + top).abs() <= 1.0
}

fn expect_messages_clear(tab: BrowserTab, width: Int, height: Int) {
  buttons = tab.bounding_boxes(css(".toolbar button"))
  expect buttons.size == 7
  spared = buttons + tab.bounding_boxes(css(if width > 1000 { "aside .panel" } else { ".toolbar" }))
  messages = tab.bounding_boxes(css(".toast"))
  for index, message in messages {
    expect is_inside(message, window(width, height))
    expect not (spared + messages[..index]).any(other => other.overlaps(message))
  }
}

test "in a short window, Undo's message covers no tool, however the page is scrolled" {
  set_time_limit(5m)
  width = each(1100, 1366)
  tab = open_tab("/")
  tab.resize(width, 600)
  click_all(tab, ["Ditch ƒ5", "Field B2", css(".offer", text: "Dam"), "Undo"])
  expect tab.is_visible("The dam between B2 and B3 was undone.")
  for share in [1.0, 0.5, 0.0] {
    scroll_page(tab, 600, share)
    expect_messages_clear(tab, width, 600)
  }

  tab.click("Tulips ƒ20")
  expect tab.texts(css(".toolbar [aria-pressed=true]")) == ["Tulips ƒ20"]
}

test "in a short window, the harvest's message covers no tool and no panel" {
  set_time_limit(5m)
  tab = open_game(game_at(:molenwaard, 95))
  tab.resize(1280, 600)
  play_for(tab, 1)
  expect tab.is_visible("Harvest 1: 109 sacks, which earned ƒ109.")
  expect_messages_clear(tab, 1280, 600)
}

test "short messages cover no tool and no panel, wherever the focus scrolls the page" {
  set_time_limit(5m)
  tab = open_save("not a game")
  tab.press("2")
  for _ in 0..3 { tab.press_in("Town A2", "enter") }
  for (width, height) in [
    (1280, 800), (1366, 650), (1001, 700), (844, 390), (390, 800), (320, 568),
  ] {
    tab.resize(width, height)
    for place in ["Help", "Pause after each harvest"] {
      tab.focus(place)
      expect_messages_clear(tab, width, height)
    }
  }
}

// The sizes lie on both sides of each change of layout.
test "in any window, four messages are in view, and off all that the tools pass over in scrolling" {
  set_time_limit(10m)
  widths: List<Int> = each([1001, 1100, 1279], [1280, 1920, 3440], [320, 601, 1000])
  tab = open_with_four_messages(has_touch: each(false, true))
  for width in widths {
    for height in [375, 500, 600, 799, 800, 899, 900, 1200] {
      tab.resize(width, height)
      scroll_page(tab, height, 0.0)
      expect_messages_clear(tab, width, height)
      lowest = tab.bounding_boxes(css(".toolbar button"))
      scroll_page(tab, height, 1.0)
      expect_messages_clear(tab, width, height)
      messages = tab.bounding_boxes(css(".toast"))
      expect messages.size == 4
      for index, highest in tab.bounding_boxes(css(".toolbar button")) {
        swept = BoundingBox { ..highest, height: lowest[index].y - highest.y + highest.height }
        expect not messages.any(message => message.overlaps(swept))
      }
    }
  }
}

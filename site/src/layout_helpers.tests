// Helpers for the tests that ask what's in view.
import test_tabs { BoundingBox, BrowserTab, css, open_blank_tab, wait }
import ./page_helpers { a1_mill, click_all }

pub fn window(width: Int, height: Int) -> BoundingBox {
  BoundingBox { x: 0.0, y: 0.0, width: F64(width), height: F64(height) }
}

pub fn is_inside(inner: BoundingBox, outer: BoundingBox) -> Bool {
  inner.x >= outer.x
    and inner.y >= outer.y
    and inner.x + inner.width <= outer.x + outer.width
    and inner.y + inner.height <= outer.y + outer.height
}

// As many messages as can show at once: a refused save's, and three of the longest refusal.
pub fn open_with_four_messages(has_touch: Bool = false) -> BrowserTab {
  tab = open_blank_tab()
  if has_touch { tab.add_touch_screen() }
  tab.store(:local, "game", "not a game")
  tab.visit("/")
  tab.press("3")
  for field in ["A1", "A3", "A4", "A5", "B2", "B3", "B4", "B5", "C1", "C2", "C3"] {
    tab.press_in("Field {field}", "enter")
  }

  click_all(tab, ["Done", a1_mill, "Pull down +ƒ30", "Play"])
  wait(900ms)
  for key in ["p", "u", "u", "u"] { tab.press(key) }
  expect tab.count(css(".toast")) == 4
  expect tab.count(css(".toast"), showing: "That mill can't be put back") == 3
  tab
}

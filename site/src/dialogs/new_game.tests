import test_tabs { BrowserTab, css, open_tab, wait }
import ../layout_helpers { is_inside, open_with_four_messages, window }
import ../page_helpers { click_all, open_game, open_window, purse }
import ../rules/game_helpers { game_at }

with test_tabs

const warning = "Starting one gives up the game that you're playing."

test "the chooser stops the clock, and warns only if there's a game to lose" {
  tab = open_tab("/")
  tab.click("New game")
  expect not tab.is_visible(warning)
  click_all(tab, ["Go back", "Play"])
  wait(2s)
  tab.click("New game")
  wait(1m)
  expect tab.is_visible(warning)
  tab.click("Go back")
  expect tab.texts(css("#date")) == ["Year 1 of 8 · Spring"]
}

test "a new game keeps nothing of a half-made order" {
  tab = open_tab("/")
  click_all(tab, ["Play", "Mill ƒ60", "Field C1", "New game", "Start Diepmeer", "Gate basin"])
  expect purse(tab) == "360 guilders" and tab.is_visible("Play")
  expect tab.count(css(".map .mill")) == 1
}

test "a finished game is recorded for its own district" {
  tab = open_game(game_at(:veenhoek, 767))
  tab.click("Play")
  wait(1s)
  tab.reload()
  tab.click("Play again")
  expect tab.texts(css(".best")) == ["Not finished yet", "Not finished yet", "Best: ☆☆☆ 3 sacks"]
  expect not tab.is_visible(warning)
  tab.click("Start Veenhoek")
  expect tab.texts(css("#date")) == ["Year 1 of 8 · Spring"]
}

test "a new game is saved before anything has been done in it" {
  tab = open_tab("/")
  click_all(tab, ["Basin ƒ25", "Field D1", "New game", "Start Diepmeer"])
  tab.reload()
  expect tab.texts(css("#purse, .inspector h2")) == ["360 guilders", "Diepmeer"]
}

const heading = css("dialog h2", text: "Choose a district")
const warning_box = css("dialog p", text: warning)

// The dialog cuts off whatever is scrolled out of it.
fn is_in_view(tab: BrowserTab, target: Str) -> Bool {
  is_inside(tab.bounding_box(target), tab.bounding_box(css("dialog")))
}

// Opens the chooser on a game in which D1 has been made a basin.
fn open_chooser(width: Int, height: Int, by_touch: Bool) -> BrowserTab {
  tab = open_window(width, height, by_touch)
  tab.press("b")
  tab.press_in("Field D1", "enter")
  if by_touch { tab.tap("New game") } else { tab.click("New game") }
  tab
}

test "on a small screen the chooser opens at its top, and its warning stays in view" {
  set_time_limit(5m)
  (width, height, by_touch) =
    each((390, 844, true), (320, 568, true), (844, 390, true), (683, 384, false))
  tab = open_chooser(width, height, by_touch)
  expect is_in_view(tab, heading) and is_in_view(tab, warning_box)
  tab.scroll_by(css("dialog"), 0.0, 2000.0)
  expect is_in_view(tab, "Start Veenhoek") and is_in_view(tab, warning_box)
  if by_touch { tab.tap("Go back") } else { tab.click("Go back") }
  expect tab.is_visible("Holding basin D1") and purse(tab) == "185 guilders"
}

test "Enter starts nothing when the chooser has just opened" {
  tab = open_chooser(1280, 800, false)
  tab.press("enter")
  expect tab.is_visible("Holding basin D1") and purse(tab) == "185 guilders"
}

test "on a phone, a game that has only just been started gets no warning" {
  set_time_limit(120s)
  tab = open_chooser(390, 844, true)
  tab.tap("Start Veenhoek")
  expect purse(tab) == "350 guilders"
  tab.tap("New game")
  expect is_in_view(tab, heading) and not tab.is_visible(warning)
}

test "in any window, nothing hides the warning as the chooser scrolls, and each button is reached" {
  set_time_limit(5m)
  tab = open_with_four_messages()
  for width in [320, 480, 683, 1001, 1920] {
    for height in [300, 375, 568, 900] {
      tab.resize(width, height)
      tab.press_in("New game", "enter")
      expect is_in_view(tab, heading)
      expect is_inside(tab.bounding_box(css("dialog")), window(width, height))
      expect_warning_seen(tab)
      for _ in 0..4 {
        tab.scroll_by(css("dialog"), 0.0, 250.0)
        expect_warning_seen(tab)
      }

      // Going backward is what brings a button in from under the warning.
      for button in ["Go back", "Start Veenhoek", "Start Diepmeer", "Start Molenwaard"] {
        tab.focus(button)
        expect is_in_view(tab, button)
        expect not tab.bounding_box(button).overlaps(tab.bounding_box(warning_box))
        expect_warning_seen(tab)
      }

      tab.press("escape")
      expect tab.texts(css(".toast")).size == 4
    }
  }
}

fn expect_warning_seen(tab: BrowserTab) {
  expect is_in_view(tab, warning_box)
  box = tab.bounding_box(warning_box)
  if tab.is_visible(css(".toast")) {
    expect not tab.bounding_boxes(css(".toast")).any(message => message.overlaps(box))
  }

  // This fails if something else is drawn over that point.
  tab.point_at(warning_box, box.width / 2.0, box.height / 2.0)
}

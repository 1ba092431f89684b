import test_tabs { BrowserTab, css, open_tab }
import ../page_helpers { b2_mill, click_all, open_game, open_window, purse, store_game }
import ../rules/game_helpers { game_at, mixed_farm, play_until, wait_until }
import ../rules/order { Order }
import ../words

with test_tabs

fn expect_all_readable(tab: BrowserTab) {
  // Nothing but more writing is drawn after any of it.
  expect tab.count(css(":is(.plot-name, .plan-mark, .mill-flag) ~ :is(.mill, .current, .land)"))
    == 0
  boxes = tab.bounding_boxes(css(".plot-name, .plan-mark rect, .flag"))
  for index, box in boxes { expect not boxes[..index].any(other => other.overlaps(box)) }
}

test "where four mills crowd round a basin, all the writing can be read and each mill clicked" {
  set_time_limit(5m)
  orders: List<Order> = [
    :make_basin(11), :make_basin(12), :build_mill(13, 12), :build_mill(12, 11), :build_mill(11, 0),
    :build_mill(7, 12),
  ]
  game = game_at(:diepmeer, 26, orders: orders)
  tab = open_tab("/")
  for width in [1280, 390] {
    tab.resize(width, 800)
    store_game(tab, game)
    expect tab.texts(css("#name-7")) == ["B2 ▼6"]
    expect_all_readable(tab)
    for way in ["C3 to C2", "C2 to C1", "C1 to the gate basin", "B2 to C2"] {
      flag = css("[data-mill='Mill from {way}']")
      expect tab.texts(flag) == ["Turn me"]
      tab.click(css("[aria-label='Mill from {way}'] .thatch"))
      expect tab.texts(css(".inspector h2")) == ["Mill from {way}"] and tab.count(flag) == 0
    }
  }
}

test "a mill from D1 stands clear of the gate basin's name" {
  set_time_limit(120s)
  var game = mixed_farm()
  wait_until(edit game, 26)
  tab = open_game(game)
  expect_all_readable(tab)
  mill = tab.bounding_box("Mill from D1 to the gate basin")
  expect not mill.overlaps(tab.bounding_box(css("#name-0", text: "Gate basin")))
}

test "a click on a flag turns its mill" {
  tab = open_tab("/")
  tab.click(css("[data-mill='Mill from B2 to B1']"))
  expect tab.texts(css(".inspector h2")) == [b2_mill] and tab.count(css(".flag")) == 2
}

// A point of a plot's name, given as shares of its width and height, in the scene's pixels.
fn point_of_name(tab: BrowserTab, id: Int, across: F64, down: F64) -> (F64, F64) {
  (name, scene) = (tab.bounding_box(css("#name-{id}")), tab.bounding_box(css(".scene")))
  (name.x - scene.x + name.width * across, name.y - scene.y + name.height * down)
}

fn click_name(tab: BrowserTab, id: Int, across: F64, down: F64) {
  (x, y) = point_of_name(tab, id, across, down)
  tab.point_at(css(".scene"), x, y)
  tab.pointer_down()
  tab.pointer_up()
}

test "a click on the word Gate, or on the foot of the word basin, is one on the gate basin" {
  set_time_limit(120s)
  (across, down) = each((0.2, 0.5), (0.75, 0.85))
  tab = open_tab("/")
  click_name(tab, 0, across, down)
  expect tab.texts(css(".inspector h2")) == ["Gate basin"]
  click_all(tab, ["Mill ƒ60", "Field D1"])
  click_name(tab, 0, across, down)
  expect tab.is_visible("Mill from D1 to the gate basin")
  expect purse(tab) == "150 guilders"
}

test "each plot answers to its name, and each mill to a click, however full or sunken the land" {
  set_time_limit(10m)
  (hour, width) = each((0, 1280), (76, 768), (760, 1280))
  var game = mixed_farm()
  play_until(edit game, hour, full_in: [:spring, :summer, :storm, :autumn])
  tab = open_game(game)
  tab.resize(width, 800)
  panel = css(".inspector h2")
  for id, plot in game.polder.plots {
    tab.focus(words.plot_name(id, plot))
    click_name(tab, id, 0.5, 0.5)
    expect tab.texts(panel) == [words.plot_name(id, plot)]
  }

  // No other name is wider than its plot.
  for across in [0.02, 0.25, 0.47, 0.75, 0.98] {
    for down in [0.05, 0.5, 0.95] {
      tab.press_in("Holding basin D1", "enter")
      click_name(tab, 0, across, down)
      expect tab.texts(panel) == ["Gate basin"]
    }
  }

  for border in game.polder.borders.filter(border => border.works is :mill(_)) {
    tab.click(css("[aria-label='{words.mill_name(border)}'] .thatch"))
    expect tab.texts(panel) == [words.mill_name(border)]
  }
}

test "on a phone, a tap on the word Gate is one on the gate basin" {
  set_time_limit(120s)
  tab = open_window(390, 844, true)
  (x, y) = point_of_name(tab, 0, 0.2, 0.5)
  tab.finger_down(css(".scene"), x, y)
  tab.finger_up()
  expect tab.texts(css(".inspector h2")) == ["Gate basin"]
}

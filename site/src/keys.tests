import test_tabs { BrowserTab, css, open_tab }
import ./page_helpers { click_all }

with test_tabs

test "the keys play, turn mills and pick tools" {
  tab = open_tab("/")
  for left in [2, 1, 0, 0] {
    tab.press("t")
    expect tab.count(css(".flag.warning")) == left
  }

  for (key, label) in [("m", "Mill ƒ60"), ("b", "Basin ƒ25"), ("d", "Ditch ƒ5")] {
    tab.press(key)
    expect tab.texts(css(".toolbar [aria-pressed=true]")) == [label]
  }

  tab.press("escape")
  expect tab.count(css(".toolbar [aria-pressed=true]")) == 0
  tab.press("p")
  expect tab.is_visible("Pause")
}

test "the keyboard can plan one field after another" {
  tab = open_tab("/")
  for (key, cost) in [("3", 40), ("2", 4), ("1", 0)] {
    tab.press(key)
    tab.press_in("Field A3", "enter")
    tab.press("tab")
    tab.press("space")
    expect tab.texts(css("#seed-bill, .inspector h2")) == ["Plans cost ƒ{cost}", "Field A4"]
  }
}

test "help pauses the game, and keeps the keys from it" {
  tab = open_tab("/")
  click_all(tab, ["Play", "Help"])
  expect tab.is_visible("Mind the peat")
  tab.press("p")
  tab.click("Back to the polder")
  expect tab.is_visible("Play") and not tab.is_visible("Mind the peat")
}

fn hold(tab: BrowserTab, key: Str, repeats: Int) {
  tab.key_down(key)
  for _ in 0..repeats { tab.key_repeat(key) }
  tab.key_up(key)
}

test "a held P starts the clock, and the next press pauses it" {
  tab = open_tab("/")
  hold(tab, "p", each(1, 2, 3))
  expect tab.is_visible("Pause")
  tab.press("p")
  expect tab.is_visible("Play")
}

test "a held key keeps its tool in hand" {
  (key, label) = each(("m", "Mill ƒ60"), ("3", "Tulips ƒ20"))
  tab = open_tab("/")
  hold(tab, key, 1)
  expect tab.texts(css(".toolbar [aria-pressed=true]")) == [label]
}

test "a held T turns another mill with each repeat" {
  repeats = each(0, 1, 2)
  tab = open_tab("/")
  hold(tab, "t", repeats)
  expect tab.count(css(".flag", text: "Turn me")) == 2 - repeats
}

test "no shortcut but T does anything more as it repeats, whatever has been done meanwhile" {
  set_time_limit(120s)
  for command in commands.filter(command => command.id != :turn_next_mill) {
    tab = open_tab("/", browser: command.keys)
    tab.key_down(command.keys)

    // This leaves an order to undo and a tool to put away.
    for target in ["Basin ƒ25", "Field D1", "Ditch ƒ5"] {
      if tab.attribute(target, "aria-pressed") != "true" { tab.click(target) }
    }

    shown = tab.screen()
    tab.key_repeat(command.keys)
    expect tab.screen() == shown
    tab.key_up(command.keys)
    tab.press(command.keys)
    expect tab.screen() != shown
    tab.close()
  }
}

import json
import test_tabs { css, open_tab, wait }
import ./page_helpers { a1_mill, click_all, open_game, open_save, purse, saved_game }
import ./rules/game_helpers { game_at, save_from_before_crops }
import ./words

with test_tabs

const figures = css("#date, #purse, .water-book dd")

test "a reload keeps the game, paused" {
  tab = open_tab("/")
  click_all(tab, ["Basin ƒ25", "Field D1"])
  tab.reload()
  expect purse(tab) == "185 guilders"
  tab.click("Play")
  wait(25s)
  earlier = tab.texts(figures)
  tab.reload()
  wait(5s)
  expect tab.texts(figures) == earlier and earlier[0] == "Year 1 of 8 · Summer"
}

test "two tabs share one game, and only one of them runs its clock" {
  first = open_tab("/")
  second = open_tab("/")
  first.click("Play")
  wait(1s)
  click_all(second, ["Basin ƒ25", "Field D1", "Play"])
  wait(5s)
  expect first.is_visible("Play") and second.is_visible("Pause")
  expect first.texts(figures) == second.texts(figures) and first.is_visible("185 guilders")
}

test "a saved game whose water doesn't add up isn't loaded" {
  tab = open_tab("/")
  click_all(tab, ["Basin ƒ25", "Field D1"])
  text = tab.stored(:local, "game") else panic("the game was saved")
  tab.store(:local, "game", text.replace(`"opening":1100`, `"opening":1101`))
  tab.reload()
  expect purse(tab) == "210 guilders"
}

test "a saved game with a mill across the map, or with less than no flooding, isn't loaded" {
  (genuine, forged) =
    each((`"from":1,"to":0`, `"from":20,"to":3`), (`"flooded_hours":0`, `"flooded_hours":-50`))
  tab = open_tab("/")
  click_all(tab, ["Basin ƒ25", "Field D1"])
  text = tab.stored(:local, "game") else panic("the game was saved")
  tab.store(:local, "game", text.replace(genuine, forged))
  tab.reload()
  expect purse(tab) == "210 guilders"
  expect tab.is_visible("Town dry") and tab.is_visible(a1_mill)
}

test "a saved game with more water than the page can draw isn't loaded" {
  tab = open_tab("/")
  click_all(tab, ["Basin ƒ25", "Field D1"])
  text = tab.stored(:local, "game") else panic("the game was saved")
  rained = text.replace(`"rain":0`, `"rain":9223372036854775000`)
  tab.store(:local, "game", rained.replace(`"water":200`, `"water":9223372036854775200`))
  tab.reload()
  expect purse(tab) == "210 guilders"
}

test "a game from before there were crops loads without a word, and keeps its goal" {
  tab = open_save(save_from_before_crops())
  for _ in 0..2 {
    expect tab.texts(css(".goals li"))[0] == "194 of 1,300 sacks" and tab.count(css(".toast")) == 0
    tab.click("Play")
    wait(1s)
    tab.reload()
  }

  click_all(tab, ["New game", "Start Molenwaard"])
  tab.reload()
  expect tab.texts(css(".goals li"))[0] == "0 of 1,850 sacks"
}

const refusal = "The saved game couldn't be read, so a new one has begun."

test "a refused save is reported until that's dismissed, and not once the new game is saved" {
  forged = json.encode(Game(:diepmeer)).replace(`"opening":1100`, `"opening":1101`)
  tab = open_save(each("not a game", "", forged))
  expect tab.texts(css("#purse, .inspector h2")) == ["210 guilders", "Molenwaard"]
  wait(1m)
  expect tab.is_visible(refusal)
  tab.click("Dismiss")
  wait(1s)
  expect not tab.is_visible(refusal)
  click_all(tab, ["Basin ƒ25", "Field D1"])
  tab.reload()
  expect purse(tab) == "185 guilders" and not tab.is_visible(refusal)
}

test "play goes on while a refused save is being reported, and doesn't clear the report" {
  tab = open_save("not a game")
  click_all(tab, ["Basin ƒ25", "Field D1", "Play"])
  wait(20s)
  expect tab.texts(css("#date, #purse")) == ["Year 1 of 8 · Summer", "185 guilders"]
  expect tab.is_visible(refusal)
}

test "no refusal is reported on a first visit, or when a game that's open goes on" {
  tab = open_tab("/")
  expect not tab.is_visible(refusal)
  click_all(tab, ["Basin ƒ25", "Field D1"])
  tab.hide()
  tab.store(:local, "game", "not a game", is_heard: each(true, false))
  tab.show()
  wait(1s)
  expect purse(tab) == "185 guilders" and not tab.is_visible(refusal)
}

test "a save from another tab that can't be loaded doesn't end the game that's being played" {
  tab = open_tab("/")
  click_all(tab, ["Basin ƒ25", "Field D1"])
  tab.store(:local, "game", "not a game")
  wait(1s)
  expect purse(tab) == "185 guilders"
}

test "a save that's removed doesn't end the game that's being played" {
  tab = open_tab("/")
  click_all(tab, ["Basin ƒ25", "Field D1"])
  tab.store(:local, "game", none)
  wait(1s)
  expect purse(tab) == "185 guilders"
}

test "a tab goes on with the latest game that can be loaded, whatever happened while it was away" {
  set_time_limit(120s)
  (written, guilders) = each(
    (some(json.encode(Game(:diepmeer))), "360 guilders"),
    (some("not a game"), "185 guilders"),
    (none, "185 guilders"),
  )
  tab = open_tab("/")
  click_all(tab, ["Basin ƒ25", "Field D1"])
  tab.hide()

  // A tab that the browser has frozen doesn't hear of what's written.
  tab.store(:local, "game", written, is_heard: each(true, false))
  tab.show()
  tab.click(a1_mill)
  tab.reload()
  expect purse(tab) == guilders
}

test "the game goes on when it can't be saved" {
  tab = open_tab("/")
  tab.set_storage_full(true)
  tab.click("Play")
  wait(20s)
  expect tab.texts(css("#date")) == ["Year 1 of 8 · Summer"] and tab.is_visible("Not saved")
}

test "coming back to a tab doesn't undo play that couldn't be saved" {
  tab = open_tab("/")
  click_all(tab, ["Basin ƒ25", "Field D1"])
  tab.set_storage_full(true)
  click_all(tab, ["Basin ƒ25", "Field C1"])
  tab.hide()
  tab.show()
  expect purse(tab) == "160 guilders"
}

test "time passes only while the game is playing, at the speed that's chosen" {
  tab = open_tab("/")
  wait(1m)
  expect tab.texts(css("#date")) == ["Year 1 of 8 · Spring"]
  tab.click("Play")
  wait(19s)
  expect tab.texts(css("#date")) == ["Year 1 of 8 · Spring"]
  wait(400ms)
  tab.click("Pause")
  wait(1m)
  expect tab.texts(css("#date")) == ["Year 1 of 8 · Summer"]
  tab.click("4×")
  tab.click("Play")
  wait(4900ms)
  expect tab.texts(css("#date")) == ["Year 1 of 8 · Storm"]
}

test "a tab that's hidden for a moment, or left and come Back to, stays paused at its hour" {
  is_left = each(false, true)
  tab = open_tab("/")
  tab.click("Play")
  wait(2500ms)
  if is_left {
    tab.visit("/elsewhere")
    wait(1m)
    tab.back()
  } else {
    tab.hide()
    wait(200ms)
    tab.show()
  }

  wait(10s)
  expect tab.is_visible("Play") and saved_game(tab).hour == 3
  tab.click("Play")
  wait(1700ms)
  expect tab.is_visible("Pause") and saved_game(tab).hour == 5
}

test "whenever and however briefly a tab is hidden, no hour is played until Play is pressed" {
  set_time_limit(5m)
  pace = each(Speed.slow, Speed.brisk, Speed.fast)
  hour = pace.hour_ms
  tab = open_tab("/")
  click_all(tab, [a1_mill, pace.label])
  var hours = 0
  for played in [0, hour / 2, hour - 1, hour + 1] {
    for away in [0, 1, hour / 2, hour, 3 * hour, 60000] {
      tab.click("Play")
      wait(Duration.from_ms(played))
      hours += played / hour
      tab.hide()
      wait(Duration.from_ms(away))
      tab.show()
      wait(2s)
      expect tab.is_visible("Play") and saved_game(tab).hour == hours
      expect tab.texts(css("#sea-level")) == ["Sea {words.height(saved_game(tab).weather().sea)}"]
    }
  }
}

test "the clock can wait at each shift of the wind, and then be started again" {
  tab = open_tab("/")
  click_all(tab, ["Pause when mills need turning", "Play"])
  wait(1m)
  expect tab.is_visible("Play") and tab.texts(css("#wind")) == ["Strong wind from the southeast"]
  tab.click("Play")

  // The next wind is from the east, where the mills already face.
  wait(12s)
  expect tab.is_visible("Pause") and tab.texts(css("#wind")) == ["Fresh breeze from the east"]
}

test "the clock waits after a harvest, unless it's told not to" {
  waits = each(true, false)
  tab = open_game(game_at(:molenwaard, 94))
  expect tab.is_checked("Pause after each harvest")
  if not waits { tab.click("Pause after each harvest") }
  tab.click("Play")
  wait(4100ms)
  expect saved_game(tab).hour == (if waits { 96 } else { 99 })
  expect tab.is_visible("Play") == waits
}

test "a reload keeps the hour, but not the speed or the choice of pauses" {
  (after_harvest, for_turning) = ("Pause after each harvest", "Pause when mills need turning")
  chosen = css(".clock [aria-pressed=true]")
  tab = open_tab("/")
  click_all(tab, ["2×", after_harvest, for_turning, "Play"])
  wait(4100ms)
  tab.click("Pause")
  expect saved_game(tab).hour == 10 and tab.texts(chosen) == ["2×"]
  expect not tab.is_checked(after_harvest) and tab.is_checked(for_turning)
  shown = tab.texts(figures)
  tab.reload()
  expect saved_game(tab).hour == 10 and tab.texts(figures) == shown and tab.texts(chosen) == ["1×"]
  expect tab.is_checked(after_harvest) and not tab.is_checked(for_turning)
}

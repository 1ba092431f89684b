import test_tabs { css, open_blank_tab, wait }
import ./page_helpers { click_all, open_game, store_game }
import ./rules/game_helpers { game_at }

with test_tabs

test "a record that couldn't be saved at the last harvest is saved once there's room" {
  tab = open_game(game_at(:veenhoek, 767))
  tab.set_storage_full(true)
  tab.click("Play")
  wait(1s)
  tab.set_storage_full(false)
  click_all(tab, ["Play again", "Start Diepmeer"])
  expect not tab.is_visible("Not saved")
  tab.reload()
  tab.click("New game")
  expect tab.texts(css(".best"))[2] == "Best: ☆☆☆ 3 sacks"
}

test "every game that was finished is on record, whichever saves failed on the way" {
  set_time_limit(5m)
  tab = open_blank_tab()

  // The first game may have ended on an earlier visit, which saved the game but not its record.
  store_game(tab, game_at(:veenhoek, each(767, 768)))
  tab.set_storage_full(each(false, true))
  tab.visit("/")
  tab.press("p")
  wait(1s)
  tab.set_storage_full(each(false, true))
  click_all(tab, ["Play again", "Start Molenwaard"])
  tab.set_storage_full(false)

  // A tab follows another's save only once its own game has been saved, which any order does.
  tab.press("t")
  store_game(tab, game_at(:molenwaard, 767))
  tab.set_storage_full(each(false, true))
  tab.click("Play")
  wait(1s)
  tab.set_storage_full(false)
  click_all(tab, ["Play again", "Start Diepmeer"])
  tab.reload()
  tab.click("New game")
  expect tab.texts(css(".best")) == ["Best: ☆☆☆ 215 sacks", "Not finished yet", "Best: ☆☆☆ 3 sacks"]
}

test "the top bar says when a record hasn't been saved, even if the game has" {
  tab = open_blank_tab()
  store_game(tab, game_at(:veenhoek, 768))
  tab.set_storage_full(true)
  tab.visit("/")
  expect tab.is_visible("Not saved")
}

const good_entry = `{"district":"diepmeer","stars":3,"sacks":1450}`

test "a bad best score is dropped, and the good one beside it is shown and kept" {
  set_time_limit(120s)
  bad_entry = each(
    `{"district":"veenhoek","stars":9,"sacks":3}`,
    `{"district":"veenhoek","stars":0,"sacks":-3}`,
  )
  tab = open_blank_tab()
  tab.store(:local, "records", "[{good_entry},{bad_entry}]")
  store_game(tab, game_at(:molenwaard, 767))
  tab.visit("/")
  tab.click("New game")
  expect tab.texts(css(".best"))
    == ["Not finished yet", "Best: ★★★ 1,450 sacks", "Not finished yet"]
  click_all(tab, ["Go back", "Play"])
  wait(1s)
  tab.reload()
  tab.click("New game")
  expect tab.texts(css(".best"))
    == ["Best: ☆☆☆ 215 sacks", "Best: ★★★ 1,450 sacks", "Not finished yet"]
}

const bad_entries: List<Text> = [
  // Out of range, and good enough by their stars to keep a real score from being saved.
  `{"district":"molenwaard","stars":4,"sacks":1500}`,
  `{"district":"molenwaard","stars":3,"sacks":-1}`,
  `{"district":"molenwaard","stars":3,"sacks":99999999999999999999}`,
  `{"district":"diepmeer","stars":-1,"sacks":1500}`,

  // JSON, but not a record.
  `{"district":"atlantis","stars":3,"sacks":1500}`,
  `{"district":"molenwaard","stars":"3","sacks":1.5}`,
  `{"district":"molenwaard","stars":3}`,
  `[{"district":"molenwaard","stars":3,"sacks":1500}]`,
  `null`,

  // Not even JSON.
  `{"district":"molenwaard","stars":NaN,"sacks":1500}`,
  `{"district":"molenwaard","stars":3,"sacks":15`,
  `{"district":"molenw`,
  `]}`,
  "",
]

test "whatever is wrong with an entry, and wherever it stands, just the good scores are shown and saved" {
  set_time_limit(5m)
  bad = each(bad_entries)
  no_sacks = `{"district":"veenhoek","stars":0,"sacks":0}`
  tab = open_blank_tab()
  tab.store(:local, "records", "[{bad},{good_entry},{bad},{no_sacks},{bad}]")
  store_game(tab, game_at(:molenwaard, 768))
  tab.visit("/")
  tab.click("New game")
  expect tab.texts(css(".best"))
    == ["Best: ☆☆☆ 215 sacks", "Best: ★★★ 1,450 sacks", "Best: ☆☆☆ 0 sacks"]
  finished = `{"district":"molenwaard","stars":0,"sacks":215}`
  expect tab.stored(:local, "records") == "[{good_entry},{no_sacks},{finished}]"
}

test "no text in place of an entry costs a good score, or lets in negative sacks" (damage: Text) {
  good = Record { district: :diepmeer, stars: 3, sacks: 1450 }
  for text in ["[{good_entry},{damage}]", "[{damage},{good_entry}]"] {
    kept = from_save(text) else []
    expect kept.has(good) and kept.all(record => record.sacks >= 0)
  }
}

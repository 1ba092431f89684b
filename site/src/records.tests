import json
import test_tabs { css, open_tab, wait }

with test_tabs

// The save of a game that has been left alone until an hour before its end.
fn nearly_over(district: District) -> Text {
  var game = Game(district)
  for _ in 0..767 { game.advance() }
  json.encode(game)
}

test "a record that couldn't be saved at the last harvest is saved once there's room" {
  tab = open_tab("/")
  tab.store(:local, "game", nearly_over(:veenhoek))
  tab.set_storage_full(true)
  tab.click("Play")
  wait(1s)
  tab.set_storage_full(false)
  for target in ["Play again", "Start Diepmeer"] { tab.click(target) }
  expect not tab.is_visible("Not saved")
  tab.reload()
  tab.click("New game")
  expect tab.texts(css(".best"))[2] == "Best: ☆☆☆ 3 sacks"
}

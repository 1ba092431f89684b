import json
import ./game_helpers { game_from_before_crops, play_until }
import ./save { from_save }

test "a game that was saved before there were crops ends as it would have then" {
  var game = game_from_before_crops()
  play_until(edit game, 768)
  expect game.harvests.sum(harvest => harvest.sacks.sum()) == 1468 and game.guilders == 1473
}

test "a game that was saved before there were crops has grain, and compares only whole years" {
  var game = game_from_before_crops()
  expect game.polder.plots.all(plot => plot.crop == :grain and plot.plan == :grain)
  for hour in [100, 192, 287, 288] {
    play_until(edit game, hour)
    expect (game.last_yield(1) is none) == (hour < 288) and from_save(json.encode(game)) == game
  }
}

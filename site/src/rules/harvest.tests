import ./game_helpers { game_at }

test "the harvest comes in after 96 hours, and is sold" {
  var game = game_at(:molenwaard, 95)
  expect game.harvests.is_empty() and game.guilders == 210
  game.advance()
  expect game.guilders == 210 + game.harvests[0].sacks.sum() and game.guilders > 210
  expect game.polder.plots.all(plot => plot.grain == 0 and plot.hay == 0 and plot.tulips == 0)
}

test "repairs come out of the harvest, but never leave a debt" {
  harvest = Harvest { sacks: List.filled(21, 2), sunk: List.filled(21, 0), flooded_hours: 5 }
  expect harvest.earnings() == 32
  expect Harvest { ..harvest, flooded_hours: 50 }.earnings() == 0
}

test "a year's floods are paid for when its harvest is sold" {
  game = game_at(:veenhoek, 96)
  expect game.harvests[0].sacks.sum() == 3 and game.harvests[0].flooded_hours == 40
  expect game.guilders == 350
}

test "a town with no mills floods, and each year counts its own hours" {
  game = game_at(:veenhoek, 192)
  expect game.harvests[0].flooded_hours > 0 and game.harvests[1].flooded_hours == 96
}

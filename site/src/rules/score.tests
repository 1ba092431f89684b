import ./calendar { Season }
import ./district { District }
import ./game_helpers { good_plan, play, with_old_goal }

test "a goal is met by reaching it exactly" {
  (game, sacks) = each((Game(:molenwaard), 1850), (with_old_goal(Game(:molenwaard)), 1300))
  exact = Score { sacks, fall: 15, flooded_hours: 0 }
  expect exact.stars(game) == 3
  expect Score { ..exact, fall: 16 }.stars(game) == 2
  expect Score { ..exact, flooded_hours: 1 }.stars(game) == 2
  expect Score { ..exact, sacks: sacks - 1 }.stars(game) == 0
}

expect District.all.map(district => Game(district).sacks_goal()) == [1850, 1700, 1800]

expect District.all.map(district => with_old_goal(Game(district)).sacks_goal())
  == [1300, 1400, 1450]

expect [average_fall([0]), average_fall([1]), average_fall([15, 25]), average_fall([41])]
  == [0, 1, 2, 3]

test "a flood counts against the town at once, and isn't counted again at the harvest" {
  var game = Game(:veenhoek), flooded_hours = 0
  for _ in 0..100 {
    game.advance()
    if game.polder.plots[14].water > 80 { flooded_hours += 1 }
    expect of(game).flooded_hours == flooded_hours
  }

  expect flooded_hours == 44
}

test "every district can be won by choosing crops, but not with grain alone or one setting" {
  set_time_limit(120s)
  district = each(District.all)
  (plan, game) = (good_plan(district), Game(district))
  expect of(play(district, plan, [:storm, :autumn], chooses_crops: true)).stars(game) == 3
  expect not of(play(district, plan, [:storm, :autumn])).meets(:harvest, game)
  expect not of(play(district, plan, Season.all, chooses_crops: true)).meets(:land, game)
  expect not of(play(district, plan, [], chooses_crops: true)).meets(:harvest, game)
}

test "every old goal can be met with grain, but not by always pumping, or by always holding back" {
  set_time_limit(120s)
  district = each(District.molenwaard, District.diepmeer, District.veenhoek)
  (plan, game) = (good_plan(district), with_old_goal(Game(district)))
  expect of(play(district, plan, [:storm, :autumn])).stars(game) == 3
  expect not of(play(district, plan, Season.all)).meets(:land, game)
  expect not of(play(district, plan, [])).meets(:harvest, game)
}

import ./calendar { Season }
import ./players { good_plan, play }

test "a goal is met by reaching it exactly" {
  exact = Score { sacks: 1300, fall: 15, flooded_hours: 0 }
  expect exact.stars(:molenwaard) == 3
  expect Score { ..exact, fall: 16 }.stars(:molenwaard) == 2
  expect Score { ..exact, flooded_hours: 1 }.stars(:molenwaard) == 2
  expect Score { ..exact, sacks: 1299 }.stars(:molenwaard) == 0
}

expect [average_fall([0]), average_fall([1]), average_fall([15, 25]), average_fall([41])]
  == [0, 1, 2, 3]

test "a flood counts against the town at once, and isn't counted again at the harvest" {
  var game = Game(:veenhoek), flooded_hours = 0
  for _ in 0..100 {
    game.advance()
    if game.polder.plots[14].water > 80 { flooded_hours += 1 }
    expect of(game).flooded_hours == flooded_hours
  }

  expect flooded_hours == 44
}

test "every district can be won, but not by always pumping, or by always holding back" {
  set_time_limit(120s)
  district = each(District.molenwaard, District.diepmeer, District.veenhoek)
  plan = good_plan(district)
  expect of(play(district, plan, [:storm, :autumn])).stars(district) == 3
  expect not of(play(district, plan, Season.all)).meets(:land, district)
  expect not of(play(district, plan, [])).meets(:harvest, district)
}

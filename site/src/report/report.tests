import json
import test_tabs { css, role, wait }
import ../page_helpers { open_game, purse, saved_game }
import ../rules/calendar { Season }
import ../rules/game_helpers {
  game_at, game_from_before_crops, good_plan, mixed_farm, plans, play, play_until, three_millers,
  wait_until, with_old_goal,
}
import ../rules/harvest { Yield }
import ../rules/save { from_save }

with test_tabs

test "the report comes with the last harvest, and the clock stops" {
  tab = open_game(game_at(:veenhoek, 767))
  expect tab.count(css(".report")) == 0 and tab.is_visible("Town has flooded")
  tab.click("Play")
  wait(10s)
  expect tab.is_visible("The land stands, but the barns are short") and tab.is_visible("☆☆☆")
  expect tab.texts(css(".outcome")) == [
    "3 of the 1,800 sacks needed.",
    "The land fell 0 cm on average, against a limit of 10.",
    "The town was flooded for 712 hours.",
  ]
  expect tab.texts(css("tbody tr:last-child > *")) == ["8", "0", "0", "0", "96"]
  expect tab.count(css(".clock")) == 0
}

test "three millers alone lose both the harvest and the land, and then the keys do nothing" {
  tab = open_game(game_at(:molenwaard, 767, orders: three_millers))
  tab.click("Play")
  wait(1s)
  expect tab.texts(css(".verdict h2, .outcome")) == [
    "The water won, and took the land with it",
    "472 of the 1,850 sacks needed.",
    "The land fell 17 cm on average, against a limit of 15.",
    "The town never flooded.",
  ]
  expect tab.is_visible("Stars are given once the town is fed.") and purse(tab) == "562 guilders"
  (shown, saved) = (tab.screen(), saved_game(tab))
  for key in ["p", "t", "m", "3", "u"] {
    tab.press(key)
    wait(1s)
    expect tab.screen() == shown and saved_game(tab) == saved
  }
}

test "a click on Sacks sorts the years from the smallest harvest, and a second from the largest" {
  tab = open_game(game_at(:molenwaard, 768, orders: three_millers))
  (years, heading) = (css("tbody tr > :first-child"), role(:button, "Sacks"))
  expect tab.texts(css("tbody tr > :nth-child(2)"))
    == ["139", "136", "62", "51", "26", "20", "19", "19"]
  tab.click(heading)
  expect tab.texts(years) == ["7", "8", "6", "5", "4", "3", "2", "1"]
  tab.click(heading)
  expect tab.texts(years) == ["1", "2", "3", "4", "5", "6", "7", "8"]
}

test "the section draws each field's harvests and its fall, and the table adds them up" {
  set_time_limit(120s)
  game = with_old_goal(play(:molenwaard, good_plan(:molenwaard), Season.all))
  tab = open_game(game)
  expect tab.is_visible("Full barns, paid for with the land itself") and tab.is_visible("★★☆")
  reversed = game.polder.reversed_ditches().size
  expect tab.is_visible(
    "The deepest fall was {game.harvests[7].sunk.sorted()[20]} cm, and {reversed} ditches now slope the other way."
  )
  tab.click("Row B")
  sunk = game.polder.plots[8].sunk
  expect tab.texts(css("#slice-8 .fall")) == ["B3 fell {sunk} cm"]
  expect tab.attribute(css("#slice-8 .lost"), "height")?.to_float() == F64(sunk * 60) / 100.0

  // B3 began at -125, which is 430 cm under the top of the drawing.
  first_line = F64((430 + game.harvests[0].sunk[8]) * 60) / 100.0
  expect tab.count(css("#history-8 .old-ground[d='M0 {first_line}h124']")) == 1
  var total = 0
  for year, harvest in game.harvests {
    total += harvest.sacks[8]
    expect tab.attribute(css("#history-8 .sheaf[x='{10 + year * 13}']"), "height")
      == "{harvest.sacks[8] * 3}"
    cells = [year + 1, harvest.sacks.sum(), 0, (harvest.sunk.sum() + 19) / 20, 0]
    expect tab.texts(css("tbody tr:nth-child({year + 1}) > *")) == cells.map(cell => "{cell}")
  }

  expect tab.texts(css("#history-8 .total")) == ["{total} sacks"]
  expect tab.texts(css("#history-6 text")) == ["Holding basin"]
}

test "the keyboard can find out what a field yielded in each year" {
  tab = open_game(game_at(:molenwaard, 768))
  tab.focus("Row B")
  for _ in 0..2 { tab.press("tab") }
  wait(1s)
  expect tab.texts(role(:tooltip)) == [
    "Sacks from B2, year by year: 15 grain, 11 grain, 0 grain, 0 grain, 0 grain, 0 grain, 0 grain, 0 grain",
  ]
}

test "a mixed farm's report has each harvest's crop, and each year's seed" {
  set_time_limit(120s)
  var game = mixed_farm()
  play_until(edit game, 768)
  tab = open_game(game)
  expect tab.texts(css(".outcome"))[..2] == [
    "2,100 of the 1,850 sacks needed.",
    "The land fell 10 cm on average, against a limit of 15.",
  ]
  expect tab.is_visible("★★★") and tab.is_visible("785 guilders")
  expect tab.texts(css("tbody tr > :nth-child(2)"))
    == ["198", "300", "278", "282", "272", "264", "264", "242"]
  expect tab.texts(css("tbody tr > :nth-child(3)")) == ["4"] + List.filled(7, Text("188"))
  expect tab.texts(css("#history-7 .sown")) == ["grain"] + List.filled(7, Text("tulips"))
  expect tab.count(css("#history-7 .sheaf.grain[x='10']")) == 1
  expect tab.count(css("#history-7 .sheaf.tulips")) == 7
}

test "grain alone no longer feeds the town, unless the game began before there were crops" {
  set_time_limit(120s)
  is_old = each(false, true)
  var game = game_from_before_crops()
  if not is_old {
    game = play(:molenwaard, good_plan(:molenwaard), [:storm, :autumn])
  }

  play_until(edit game, 768)
  tab = open_game(game)
  (goal, stars) = if is_old { ("1,300", "★★★") } else { ("1,850", "☆☆☆") }
  expect tab.is_visible("1,468 of the {goal} sacks needed.") and tab.is_visible(stars)
  expect tab.is_visible("1,473 guilders")
  expect tab.texts(css("#history-7 .sown")) == List.filled(8, Text("grain"))
  tab.click("Row D")
  expect tab.texts(css("#history-16 text")) == ["Holding basin"]
  tab.click("Play again")
  expect tab.texts(css(".best"))[0] == "Best: {stars} 1,468 sacks"
  expect tab.has_text(css(".district"), "Bring in 1,850 sacks")
}

test "a field that was made a basin has a crop only in the years before that" {
  var game = game_at(:molenwaard, 100, orders: plans(:tulips, [20]))
  game.give(:make_basin(20))
  wait_until(edit game, 768)
  tab = open_game(game)
  tab.click("Row D")

  // Its one crop drowned.
  expect tab.texts(css("#history-20 text")) == ["tulips", "0 sacks"]
}

test "the tallest bar that tulips can give fits in the section" {
  set_time_limit(120s)
  game = game_at(:molenwaard, 768, orders: plans(:tulips, [7]))
  (harvest, found) = (game.harvests[0], game.harvests[0].yield_at(7) else panic("B2 is a field"))
  var best = copy harvest
  best.sacks[7] = 32
  best.yields[7] = Yield { ..found, tulips: 32 }
  tab = open_game(
    from_save(json.encode(game).replace(json.encode(harvest), json.encode(best)))
      else panic("32 sacks are possible")
  )
  bar = css("#history-7 .sheaf[x='10']")
  expect tab.attribute(bar, "height") == "96" and tab.attribute(bar, "y") == "6"
}

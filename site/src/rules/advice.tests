import ./players { good_plan }

test "a mill drains one way only, and a ditch drains both" {
  var game = Game(:molenwaard)
  expect stranded(game.polder) == [11, 12, 13, 14, 15, 16, 17, 18, 19, 20]
  game.give(:make_basin(11))
  game.give(:build_mill(6, 11))
  game.give(:dig_or_dam(10, 15))
  expect stranded(game.polder) == [11, 16]
}

test "a well-linked polder is advised to ease off once its mills have parched it" {
  var game = Game(:veenhoek)
  for given in good_plan(:veenhoek)[..7] { game.give(given) }
  expect most_pressing(game) == :link_up([16])
  game.give(:tend(0, :pull_down))
  game.give(:dig_or_dam(16, 17))
  game.give(:dig_or_dam(2, 7))
  expect most_pressing(game) == :all_is_well
  for _ in 0..8 { game.advance() }
  expect most_pressing(game) is :ease_off(_)
}

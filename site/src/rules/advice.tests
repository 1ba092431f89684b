import ./game_helpers { game_at, good_plan, three_millers, wait_until }
import ./mill { Mill, Setting }
import ./plot { Plot }
import ./sinking
import ./weather { Weather, Wind }

test "a mill drains one way only, and a ditch drains both" {
  var game = Game(:molenwaard)
  expect stranded(game.polder) == [11, 12, 13, 14, 15, 16, 17, 18, 19, 20]
  game.give(:make_basin(11))
  game.give(:build_mill(6, 11))
  game.give(:dig_or_dam(10, 15))
  expect stranded(game.polder) == [11, 16]
}

test "a ditch that leads up to high land is no way to the gate" {
  var game = game_at(:molenwaard, 0, orders: three_millers)
  game.give(:build_mill(11, gate_basin))

  // C1's ditches lie at -150, which is above the ground of all eight fields behind it.
  game.give(:dig_or_dam(12, 11))
  expect most_pressing(game) == :link_up([12, 13, 14, 15, 17, 18, 19, 20])
}

test "a basin can drain by a ditch to the gate, though the tide never falls below its ground" {
  var game = Game(:veenhoek)
  game.give(:dig_or_dam(11, gate_basin))
  expect stranded(game.polder).has(11)
  game.give(:make_basin(11))
  game.give(:dig_or_dam(11, gate_basin))
  expect not stranded(game.polder).has(11)
}

test "a well-linked polder is well until its mills have parched it" {
  var game = game_at(:veenhoek, 0, orders: good_plan(:veenhoek)[..7])
  expect most_pressing(game) == :link_up([16])
  game.give(:tend(0, :pull_down))
  game.give(:dig_or_dam(16, 17))
  game.give(:dig_or_dam(2, 7))
  expect most_pressing(game) == :all_is_well
  wait_until(edit game, 8)
  expect most_pressing(game) == :only_sinking
  expect sinking.warning(game.polder)?.cure is some(:set_gentle(_, _))
}

// Links all of Veenhoek to the gate. The two upper mills are braked, and the lower ones set as
// given.
fn choked(setting: Setting) -> Game {
  var game = game_at(:veenhoek, 0, orders: good_plan(:veenhoek)[..6])
  game.give(:make_basin(16))
  game.give(:dig_or_dam(16, gate_basin))
  game.give(:dig_or_dam(1, 6))
  for index, border in copy game.polder.borders {
    if border.mill() is none { continue }
    game.give(:tend(index, :set(if border.to == gate_basin { :braked } else { setting })))
  }

  game
}

test "a mill that has filled its basin is reported as stalled" {
  var game = choked(:gentle)
  wait_until(edit game, 11)

  // The lift is now 101 cm in row C, and only 73 in row B.
  expect most_pressing(game) == :shorten_lift(1)
}

test "the advice goes on counting a mill that stalled a moment ago" {
  var game = choked(:gentle)
  wait_until(edit game, 12)

  // The wind has just shifted. Taking the brakes off then lowers the basin that was too high.
  for index, border in copy game.polder.borders {
    if border.mill() is none { continue }
    game.give(:tend(index, :aim(game.weather().wind.from)))
    if border.to == gate_basin { game.give(:tend(index, :set(:full))) }
  }

  expect game.outlook().all(crossing => crossing.work != :stalled)
  expect most_pressing(game) == :shorten_lift(1)
}

test "with every brake on, the fields flood and then the town does" {
  var game = choked(:braked), heard = List<Advice>()

  // Row B takes the high fields' water too, so that it floods before the town's hollow does.
  game.give(:dig_or_dam(2, 7))
  for _ in 0..96 {
    game.advance()
    heard.push(most_pressing(game))
  }

  expect heard.any(given => given is :drain_floods(_)) and heard.last() == :save_town
}

type Depth = Int where 30 <= it <= 250

// A mill can drain a field at this depth straight into the gate basin.
type ShortLift = Int where 30 <= it <= 90

// Row A lies at these depths under water, with a ditch along it. The other rows are high and dry.
fn flooded_row(depths: [Int]) -> Polder {
  row = depths.map(depth => Plot(:field, -depth, 0, 80 + depth))
  var polder =
    Polder([Plot(:gate_basin, -20, 0, 200)] + row + List.filled(15, Plot(:field, 300, 0, 0)))
  for id in 1..=5 { polder.place(id, id - 1, :ditch) }
  polder
}

test "the fields that are called cut off are those that a long low tide leaves under water" (
  first: ShortLift,
  others: [Depth; 4],
  has_mill: Bool,
) {
  var polder = flooded_row([first, others[0], others[1], others[2], others[3]])
  if has_mill {
    polder.place(1, gate_basin, :mill(Mill { facing: :west, aim: :west }))
  }

  cut_off = stranded(polder)
  low_tide = Weather { wind: Wind { from: :west, force: 5 }, rain: 0, sea: -70 }
  for _ in 0..400 { _ = polder.pass_hour(low_tide) }
  for id in 1..=5 {
    flood = polder.plots[id].level() - polder.plots[id].ground()
    if flood <= 0 { expect not cut_off.has(id) }

    // A ditch stops running at a head of two centimeters, and there are up to five of them.
    if flood > 10 { expect cut_off.has(id) }
  }
}

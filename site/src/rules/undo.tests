import json
import random
import ./crop { Crop }
import ./district { District }
import ./game_helpers { plans, random_order, random_plan, three_millers }
import ./mill { Mill }
import ./order { Refusal }
import ./save { from_save }

const a4 = 4

fn molenwaard(orders: [Order] = []) -> UndoableGame {
  var played = UndoableGame(Game(:molenwaard))
  for given in orders { played.give(given) }
  played
}

fn wait_until(edit played: UndoableGame, hour: Int) {
  while played.game.hour < hour { played.advance() }
}

// The three millers are hired, and A4 is planned for tulips.
fn tulip_farm(hour: Int) -> UndoableGame {
  var played = molenwaard(three_millers)
  played.give(:plan(a4, :tulips))
  wait_until(edit played, hour)
  played
}

fn undo_and_reload(edit played: UndoableGame) {
  expect played.undo() is not none and played.on_offer is none
  expect from_save(json.encode(played.game)) == played.game
}

test "each building order that's undone at once leaves the game as it was, and can't be redone" {
  given: Order = each(
    :make_basin(13),
    :make_basin(1),
    :build_mill(11, 0),
    :build_mill(1, 6),
    :dig_or_dam(6, 11),
    :dig_or_dam(7, 8),
    :dig_or_dam(8, 7),
    :tend(0, :hire_miller),
    :tend(8, :pull_down),
  )
  var played = molenwaard(plans(:hay, [1, 13]))
  wait_until(edit played, each(0, 26, 96))
  before = copy played.game
  played.give(given)
  expect played.undo()?.given == given and played.game == before
  expect played.undo() is none and played.game == before
}

test "a basin that's undone at once costs no sacks, and one that's undone late costs its hours" {
  (hour, sacks, harvest, purse) = each((26, 24, 148, 218), (34, 22, 145, 215))
  var played = tulip_farm(26)
  played.give(:make_basin(a4))
  expect played.game.guilders == 45
  wait_until(edit played, hour)
  undo_and_reload(edit played)
  field = played.game.polder.plots[a4]
  expect played.game.guilders == 70 and field.crop == :tulips and field.sacks() == 5
  wait_until(edit played, 96)
  reaped = played.game.harvests[0].sacks
  expect reaped[a4] == sacks and reaped.sum() == harvest and played.game.guilders == purse
}

test "the offer outlasts other orders and refusals, but not the twelfth hour" {
  var played = molenwaard([:build_mill(11, 0), :tend(3, :set(:braked)), :plan(20, :hay)])
  played.give(:tend(3, :aim(:north)))
  expect played.give(:make_basin(2)) fails Refusal.not_a_field
  wait_until(edit played, 11)
  expect played.on_offer?.given == some(:build_mill(11, 0))
  played.advance()
  expect played.undo() is none and played.game.polder.mill_at(3) is not none
}

test "the last harvest ends the offer" {
  var played = molenwaard()
  wait_until(edit played, 766)
  played.give(:make_basin(13))
  played.advance()
  expect played.on_offer is not none
  played.advance()
  expect played.undo() is none and played.game.polder.plots[13].kind == :basin
}

test "a basin that stood through a harvest or a sowing comes back with no crop that wasn't sown" {
  (made, undone, crop, growth) = each(
    (0, 0, Crop.grain, 0),
    (0, 1, Crop.grain, 0),
    (1, 12, Crop.tulips, 5),
    (95, 96, Crop.tulips, 0),
    (90, 97, Crop.grain, 0),
    (96, 96, Crop.tulips, 0),
    (96, 107, Crop.grain, 0),
  )
  var played = tulip_farm(made)
  played.give(:make_basin(a4))
  wait_until(edit played, undone)
  earlier = copy played.game
  undo_and_reload(edit played)
  field = played.game.polder.plots[a4]
  expect field.kind == :field and field.plan == :tulips
  expect field.crop == crop and field.tulips == growth
  expect played.game.polder.has_ditch(a4, 5) and played.game.polder.has_ditch(a4, 9)
  expect played.game.guilders == earlier.guilders + 25 and played.game.harvests == earlier.harvests
}

test "a mill isn't put back once the sowing has left too little to hand back its salvage" {
  (hay_fields, purse) = each((5, 30), (6, 28))
  var played = molenwaard(plans(:tulips, [11, 12, 13, 14, 15, 16, 17, 18, 19, 20]))
  for given in plans(:hay, [3, 4, 5, 7, 8, 9])[..hay_fields] { played.give(given) }
  played.give(:tend(0, :pull_down))
  played.advance()
  expect played.game.guilders == purse
  if purse == 30 {
    undo_and_reload(edit played)
    expect played.game.guilders == 0 and played.game.polder.mill_at(0) is not none
  } else {
    earlier = copy played
    expect played.undo() fails Refusal.salvage_spent
    expect played == earlier
  }
}

test "a mill stays as its miller turned it" {
  var played = molenwaard([:tend(0, :hire_miller), :tend(0, :set(:gentle))])
  wait_until(edit played, 3)
  undo_and_reload(edit played)
  expect played.game.polder.mill_at(0) == Mill { facing: :south, aim: :south, setting: :gentle }
}

test "a mill's past stalls go when it's undone, and come back when it's put back" {
  var played = UndoableGame(Game(:diepmeer))
  for given in [Order.make_basin(3), :build_mill(4, 3)] { played.give(given) }
  wait_until(edit played, 2)
  stalled = copy played
  index = played.game.polder.border_between(4, 3) else panic("they're neighbors")
  expect json.encode(played.game).contains("\"last_stalls\":[[{index},1]]")
  undo_and_reload(edit played)
  expect json.encode(played.game).contains(`"last_stalls":[]`)
  played = copy stalled
  played.give(:tend(index, :pull_down))
  undo_and_reload(edit played)
  expect played.game == stalled.game
}

// What stands on the land, leaving out how each mill is turned and set.
fn buildings(game: Game) -> List<Text> {
  game.polder.plots.map(plot => "{plot.kind.name}") + game.polder.borders.map(border => {
    works = match border.works {
      :bank => "bank"
      :ditch => "ditch"
      :mill(mill) => if mill.has_miller { "mill and miller" } else { "mill" }
    }

    "{works} from {border.from} to {border.to}"
  })
}

test "in games played at random, Undo puts back what stood and was paid, and the game still loads" (
  district: District,
  seed: u16,
) {
  set_time_limit(120s)
  var played = UndoableGame(Game(district)), dice = random.new(seed)
  var stood = List<Text>(), paid = 0, hours_left = 0
  while played.game.hour < 200 {
    // Few orders would be basins otherwise.
    order = if dice.below(8) == 0 {
      Order.make_basin(dice.below(21))
    } else {
      random_order(played.game, seed)
    }

    for given in [order, random_plan(played.game, seed)] {
      if played.game.refusal(given) is not none { continue }
      if given.price() != 0 {
        (stood, paid, hours_left) = (buildings(played.game), given.price(), 12)
      }

      played.give(given)
    }

    expect (played.on_offer is not none) == (hours_left > 0)
    purse = played.game.guilders + paid
    if hours_left > 0 and purse >= 0 and dice.below(5) == 0 {
      undo_and_reload(edit played)
      expect buildings(played.game) == stood and played.game.guilders == purse
      hours_left = 0
    }

    played.advance()
    hours_left -= 1
  }
}

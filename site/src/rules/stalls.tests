import ./district { District }
import ./game { Game }
import ./game_helpers { give_if_allowed, random_order }

test "the mills that are stalling are those that a plain record of every hour gives" (
  district: District,
  seed: u16,
) {
  set_time_limit(120s)
  var game = Game(district), history = List.filled(35, List<Bool>())
  for _ in 0..96 {
    give_if_allowed(edit game, random_order(game, seed))
    var expected = List<Int>()
    for border, crossing in game.outlook() {
      edit stalls = history[border]
      if crossing.work is none { stalls.clear() }
      stalls.push(crossing.work == :stalled)

      // These are the coming hour and the six before it.
      if stalls[max(0, stalls.size - 7)..].has(true) { expected.push(border) }
    }

    expect game.stalling_mills() == expected
    game.advance()
  }
}

// A game whose last building order can be taken back. Only the game is saved, and not the offer.
//
// The claims here write out README.md's numbers, 12, 30 and 768, where the code names constants.
// That's on purpose: if they shared a constant, a slip in it would change both, and still prove.
import ./game { Game }
import ./order { Order }
import ./undo_laws

pub const hours_to_undo = 12

// A building order, and the game as it was just before.
pub data LastOrder { given: Order, before: Game }

pub type UndoableGame { pub readonly game: Game, pub readonly on_offer: LastOrder? = none }
  // What's on offer is the last building order, and it's less than twelve hours old.
  claim if @on_offer is some(last) {
    @game.follows(last.given, last.before)
      and @game.hour < last.before.hour + 12
      and not @game.is_over()
  }

pub fn UndoableGame.new(take game: Game) -> UndoableGame { UndoableGame { game } }

pub fn UndoableGame.give(edit self, given: Order) {
  claim fails == (old @game.refusal(given) is not none)
  claim if fails { identical(self, old self) } else { @game == ordered(old @game, given) }

  // Only turning a mill, setting one and planning a crop are free, and they leave the offer alone.
  claim if succeeds {
    @on_offer
      == (if given.price() == 0 { old @on_offer } else { LastOrder { given, before: old @game } })
  }

  before = copy @game
  @game.give(given)
  if given.is_building() { @on_offer = LastOrder { given, before } }
}

pub fn UndoableGame.advance(edit self) {
  claim @game == advanced(old @game)
  claim if old @on_offer is some(last) and @game.hour < min(last.before.hour + 12, 768) {
    @on_offer == old @on_offer
  } else {
    @on_offer is none
  }

  @game.advance()
  last = @on_offer else return
  if @game.is_over() or @game.hour - last.before.hour >= hours_to_undo { @on_offer = none }
}

// Returns what was undone, or none if nothing was on offer.
pub fn UndoableGame.undo(edit self) -> LastOrder? {
  claim fails == (old @on_offer?.given is some(:tend(_, :pull_down)) and old @game.guilders < 30)
  claim if succeeds { result == old @on_offer and @on_offer is none }
  claim if succeeds and old @on_offer is some(last) {
    undo_laws.is_undone(last.given, last.before, old @game, @game)
  } else {
    identical(self, old self)
  }

  last = try @on_offer
  @game.take_back(last.given, last.before)
  @on_offer.take()
}

// These are what an order and an hour do to a game that has no Undo.
spec fn ordered(game: Game, given: Order) -> Game {
  var next = game
  next.give(given) catch _ { return game }
  next
}

spec fn advanced(game: Game) -> Game {
  var next = game
  next.advance()
  next
}

spec fn undone_at_once(start: UndoableGame, given: Order) -> Game? {
  var played = start
  played.give(given) catch _ { return none }
  _ = played.undo() catch _ { return none }
  played.game
}

pub proof fn a_slip_undone_at_once_leaves_no_trace(start: UndoableGame, given: Order) {
  require given.is_building() and start.game.refusal(given) is none
  claim undone_at_once(start, given) == start.game

  game.taking_back_at_once_leaves_no_trace(start.game, given)
}

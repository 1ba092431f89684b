// A game whose last building order can be taken back. Only the game is saved, and not the offer.
import ./game { Game }
import ./order { Order }

pub const hours_to_undo = 12

// A building order, and the game as it was just before.
pub data LastOrder { given: Order, before: Game }

pub type UndoableGame { pub readonly game: Game, pub readonly on_offer: LastOrder? = none }

pub fn UndoableGame.new(take game: Game) -> UndoableGame { UndoableGame { game } }

pub fn UndoableGame.give(edit self, given: Order) {
  before = copy @game
  @game.give(given)
  if given.is_building() { @on_offer = LastOrder { given, before } }
}

pub fn UndoableGame.advance(edit self) {
  @game.advance()
  last = @on_offer else return
  if @game.is_over() or @game.hour - last.before.hour >= hours_to_undo { @on_offer = none }
}

// Returns what was undone, or none if nothing was on offer.
pub fn UndoableGame.undo(edit self) -> LastOrder? {
  last = try @on_offer
  @game.take_back(last.given, last.before)
  @on_offer.take()
}

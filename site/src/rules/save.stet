// Loads a saved game. Decoding one tests the claims on `Game` and on the types inside it, so those
// are the rest of what a save has to meet.
import json
import ./game { Game }

// The worst hour of a storm brings less than a fifth of this.
const most_water_an_hour = 1000

// A water book can balance and still be so vast that the page's sums would overflow.
pub fn from_save(text: Str) -> Game? {
  game = try json.try_decode<Game>(text)
  (ledger, most) = (game.polder.ledger, game.hour * most_water_an_hour)
  if ledger.rain <= most - ledger.seepage { game } else { none }
}

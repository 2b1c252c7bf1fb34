// What the page tells the player about the state of the pool.
import ./game { Game }
import ./growth { Lexicon }
import ./pool { Move }
import ./species { species_in }

// A move that isn't a snip, as an instruction.
pub fn instruction(move: Move) -> Text {
  match move {
    :join(from, into) => "Join {species_in(from).label} to {species_in(into).label}"
    :release(berth) => "Release {species_in(berth).label}"
    :snip(_) => "Snip"
  }
}

// The most pressing thing to say, if there's anything.
pub fn advice(game: Game, lexicon: Lexicon) -> Text? {
  joins = game.pool.joins()
  if joins.first_where(join => game.is_won_by([join], lexicon)) is some(join) {
    return "{instruction(join)}, and the pool has its five."
  }

  if game.is_won_by([:join(1, 0), :join(2, 0)], lexicon) {
    return "Join all three starfish, and the pool has its five."
  }

  if not can_cut_anything(game, lexicon) { return "No arm here can be cut. Undo, or start over." }
  if game.pool.free_berth() is not none { return none }
  if joins.is_empty() {
    "The pool is full, and any two of these have too many arms to join. Release one to make room."
  } else {
    "The pool is full. Join two starfish, or release one, to make room."
  }
}

fn can_cut_anything(game: Game, lexicon: Lexicon) -> Bool {
  game.pool.words().any(word => not lexicon.offered_cuts(word).is_empty())
}

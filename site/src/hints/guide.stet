// What the hints remember about one pool, so that they keep the player on one way to win.
import ../pool { Move }

pub type Guide {
  // The game's moves so far.
  moves: List<Move> = [],
  // All the moves to the end of the latest plan. It's kept while the player follows it, since a
  // fresh search after each move might set off another way.
  ending: List<Move>? = none,
  // The moves that had been made when a hint was last asked for.
  asked_at: List<Move>? = none,
}

pub fn Guide.new() -> Guide { Guide {} }

// The moves that the hints would name from here, if any are known.
pub fn Guide.way(self) -> List<Move>? {
  end = try @ending
  if end.starts_with(@moves) { end[@moves.size..] } else { none }
}

// Whether there's a hint to show.
pub fn Guide.is_asked(self) -> Bool { @asked_at == @moves }

// Catches up with the game, whose moves are now these.
pub fn Guide.follow(edit self, moves: [Move]) { @moves = moves }

// `search` looks for a way to win from here. It's slow, so it's only called if it's needed.
pub fn Guide.ask(edit self, search: pure fn() -> List<Move>?) {
  if @way() is none and search() is some(found) { @ending = @moves + found }
  @asked_at = @moves
}

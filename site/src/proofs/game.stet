// A promise about several calls in a row. It's only here to be proved, and nothing calls it.
part of game

// Only a game's moves are saved. They give the same game after a reload, and without the last they
// give the game from before it, which is how Undo works.
pub fn survives_saving(
  pool: Pool,
  wanted: Set<Text>,
  saved: [Move],
  move: Move,
  lexicon: Lexicon,
) -> Bool {
  claim result

  start = Game(pool, wanted)
  before = start.replayed(saved, lexicon)
  var after = copy before
  if not after.play(move, lexicon) { return true }
  reloaded = start.replayed(after.moves, lexicon)
  undone = start.replayed(after.moves[..after.moves.size - 1], lexicon)
  (reloaded.pool, reloaded.moves) == (after.pool, after.moves)
    and (undone.pool, undone.moves) == (before.pool, before.moves)
}

// What's kept between visits. Only moves are saved, so a saved game can't break the rules.
import json { Json }
import ./game { Game, price }
import ./pool { Move }

pub type Logbook {
  // The id of the pool that's open.
  pub readonly current: Text = "",
  // The moves so far, and the fewest snips that have won, by each pool's id.
  pub readonly moves: Map<Text, List<Move>> = Map(),
  pub readonly best: Map<Text, Int> = Map(),
}
  // A record never gets worse, and only a win changes one.
  claim every method {
    every pool, record in old @best { @best.get(pool) is some(now) and now <= record }
  }
  claim every method except [keep] { identical(@best, old @best) }
  // A new record is the score of its own pool's moves.
  claim every method {
    every pool, record in @best {
      (old @best).get(pool) == record
        or (@moves.get(pool) is some(kept) and kept.sum(price) == record)
    }
  }

pub Logbook is Json

pub fn Logbook.new() -> Logbook { Logbook {} }

pub fn from_text(text: Str) -> Logbook? { json.try_decode<Logbook>(text) }

pub fn Logbook.open(edit self, id: Str) {
  claim @current == id and identical(@moves, old @moves)

  @current = id
}

// Keeps a pool's moves and, if they win, its record. It's one step, so both go under the same id.
// `seen` is the pool's moves as the caller last read them. If another tab has changed them since,
// this returns false.
pub fn Logbook.keep(edit self, id: Str, seen: [Move], game: Game) -> Bool {
  claim result == (((old @moves).get(id) else []) == seen)
  claim if result {
    @moves.get(id) is some(kept) and kept == game.moves
  } else {
    identical(self, old self)
  }

  claim every other: Text { other == id or @moves.get(other) == (old @moves).get(other) }
  claim @current == old @current

  // Nobody is given a score that they didn't make, here or in another pool.
  claim if result and game.is_won() {
    @best.get(id) is some(now) and now <= game.snips()
  } else {
    identical(@best, old @best)
  }

  claim @best.get(id) == game.snips() or @best.get(id) == (old @best).get(id)
  claim every other: Text { other == id or @best.get(other) == (old @best).get(other) }

  if (@moves.get(id) else []) != seen { return false }
  @moves[id] = game.moves
  if game.is_won() {
    snips = game.snips()
    @best[id] = min(snips, @best.get(id) else snips)
  }

  true
}

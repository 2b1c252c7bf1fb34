// What's kept between visits. Only moves are saved, so a saved game can't break the rules.
import json { Json }
import ./game { Game, price }
import ./pool { Move }

pub type Logbook {
  // The id of the pool that's open.
  pub readonly current: Text = "",
  // The moves so far, and the fewest snips that have won, by each pool's id.
  pub readonly moves: Map<Text, List<Move>> = Map(),
  pub readonly best: Map<Text, Int> = Map(),
}
  // A record never gets worse, and only a win changes one.
  claim every method {
    every pool, record in old @best { @best.get(pool) is some(now) and now <= record }
  }
  claim every method except [record_win] { identical(@best, old @best) }
  // A new record is the score of its own pool's moves.
  claim every method {
    every pool, record in @best {
      (old @best).get(pool) == record
        or (@moves.get(pool) is some(kept) and kept.sum(price) == record)
    }
  }

pub Logbook is Json

pub fn Logbook.new() -> Logbook { Logbook {} }

pub fn Logbook.open(edit self, id: Str) {
  claim @current == id and identical(@moves, old @moves)

  @current = id
}

pub fn Logbook.keep_moves(edit self, id: Str, played: [Move]) {
  claim @moves.get(id) is some(kept) and kept == played
  claim every other: Text { other == id or @moves.get(other) == (old @moves).get(other) }
  claim @current == old @current

  @moves[id] = played
}

pub fn Logbook.record_win(edit self, id: Str, game: Game) {
  proved require game.is_won()
  claim @best.get(id) is some(now) and now <= game.snips()

  // Nobody is given a score that they didn't make, here or in another pool.
  claim @best.get(id) == game.snips() or @best.get(id) == (old @best).get(id)
  claim every other: Text { other == id or @best.get(other) == (old @best).get(other) }
  claim identical(self, Logbook { ..old self, best: @best })

  snips = game.snips()
  @best[id] = min(snips, @best.get(id) else snips)
}

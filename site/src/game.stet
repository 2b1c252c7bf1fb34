// One attempt at a pool: the moves so far, and where they have led.
import ./growth { Lexicon }
import ./pool { Move, Pool }
import ./starfish { is_goal }

part proofs/game

pub type Game {
  pub readonly pool: Pool,
  pub readonly wanted: Set<Text>,
  pub readonly moves: List<Move> = [],
}
  claim every method { identical(@wanted, old @wanted) }

pub fn Game.new(pool: Pool, wanted: Set<Text>) -> Game {
  claim result.pool == pool and identical(result.wanted, wanted) and result.moves == []

  Game { pool, wanted }
}

pub fn Game.winner(self) -> Int? { @pool.winner(@wanted) }

pub fn Game.is_won(self) -> Bool {
  claim result == any berth in @pool.berths { berth is some(animal) and is_goal(animal, @wanted) }

  @winner() is not none
}

// Joining and releasing are free, so only snips are counted.
pub spec fn price(move: Move) -> Int {
  match move {
    :snip(_) => 1
    :join(_, _) | :release(_) => 0
  }
}

pub fn snip_count(moves: [Move]) -> Int {
  claim result == moves.sum(price)

  moves.count(move => move is :snip(_))
}

pub fn Game.snips(self) -> Int {
  claim result == @moves.sum(price)

  snip_count(@moves)
}

// The most wanted words that any one starfish has.
pub fn Game.progress(self) -> Int {
  claim every berth in @pool.berths {
    if berth is some(animal) { animal.score(@wanted) <= result }
  }

  claim any berth in @pool.berths { berth is some(animal) and animal.score(@wanted) == result }
  claim (result == 5) == @is_won()

  @pool.berths.map(berth => berth?.score(@wanted) else 0).max() else 0
}

// Returns false if the move is against the rules, or the game is over.
pub fn Game.play(edit self, move: Move, lexicon: Lexicon) -> Bool {
  spec next = (old @pool).after(move, lexicon)
  claim result == (not old @is_won() and next is not none)
  claim if result { @pool == next and @snips() == old @snips() + price(move) }
  claim if result { @moves == old @moves + [move] } else { identical(self, old self) }

  if @is_won() { return false }
  @pool.play(move, lexicon) catch _ { return false }
  @moves.push(move)
  true
}

// Where these moves lead from a game. It's none if one is against the rules, or comes after a win.
pub spec fn reached(game: Game, moves: [Move], lexicon: Lexicon) -> Pool? {
  last = moves.last() else return game.pool
  before = try reached(game, moves[..moves.size - 1], lexicon)
  if before.winner(game.wanted) is none { before.after(last, lexicon) } else { none }
}

// Every one of these moves can be made, and the last wins.
pub spec fn is_win(game: Game, moves: [Move], lexicon: Lexicon) -> Bool {
  reached(game, moves, lexicon) is some(pool) and pool.winner(game.wanted) is not none
}

// Saved moves may come from another version of the page, so each is put to the rules again. This
// stops at the first that's refused.
pub fn Game.replayed(take self, moves: [Move], lexicon: Lexicon) -> Game {
  spec made = result.moves.size - old @moves.size
  claim 0 <= made <= moves.size and result.moves == old @moves + moves[..made]
  claim result.pool == reached(old self, moves[..made], lexicon)
  claim identical(result.wanted, old @wanted)
  claim (made == moves.size) == (reached(old self, moves, lexicon) is not none)
  claim made == moves.size or reached(old self, moves[..made + 1], lexicon) is none

  for index, move in moves {
    invariant @moves == old @moves + moves[..index] and identical(@wanted, old @wanted)
    invariant @pool == reached(old self, moves[..index], lexicon)

    if not @play(move, lexicon) {
      proof refusal_is_final(old self, moves, index + 1, lexicon)
      break
    }
  }

  self
}

proof fn refusal_is_final(game: Game, moves: [Move], count: Int, lexicon: Lexicon) {
  require 0 <= count <= moves.size, reached(game, moves[..count], lexicon) is none
  claim reached(game, moves, lexicon) is none

  if count < moves.size {
    refusal_is_final(game, moves[..moves.size - 1], count, lexicon)
  }
}

// Whether every one of these moves can be made, and the last wins.
pub fn Game.is_won_by(self, moves: [Move], lexicon: Lexicon) -> Bool {
  claim result == is_win(self, moves, lexicon)

  end = @replayed(moves, lexicon)
  end.moves.size - @moves.size == moves.size and end.is_won()
}

// A finished pool earns from one to three pearls.
pub fn pearls(snips: Int, par: Int) -> Int {
  claim 1 <= result <= 3
  claim (result == 3) == (snips <= par)
  claim (result == 1) == (snips - par > 2)

  if snips <= par { 3 } else if snips <= par + 2 { 2 } else { 1 }
}

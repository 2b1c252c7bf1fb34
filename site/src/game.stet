// One attempt at a pool: the moves so far, and where they have led.
import ./growth { Lexicon }
import ./pool { Move, Pool }
import ./starfish { is_goal }

pub type Game {
  pub readonly pool: Pool,
  pub readonly wanted: Set<Text>,
  pub readonly moves: List<Move> = [],
}

pub fn Game.new(pool: Pool, wanted: Set<Text>) -> Game { Game { pool, wanted } }

pub fn Game.winner(self) -> Int? { @pool.winner(@wanted) }

pub fn Game.is_won(self) -> Bool {
  claim result == any berth in @pool.berths { berth is some(animal) and is_goal(animal, @wanted) }

  @winner() is not none
}

// Joining and releasing are free, so only snips are counted.
pub spec fn price(move: Move) -> Int {
  match move {
    :snip(_) => 1
    :join(_, _) | :release(_) => 0
  }
}

pub fn snip_count(moves: [Move]) -> Int {
  claim result == moves.sum(price)

  moves.count(move => move is :snip(_))
}

pub fn Game.snips(self) -> Int {
  claim result == @moves.sum(price)

  snip_count(@moves)
}

// The most wanted words that any one starfish has.
pub fn Game.progress(self) -> Int {
  claim every berth in @pool.berths {
    if berth is some(animal) { animal.score(@wanted) <= result }
  }

  claim any berth in @pool.berths { berth is some(animal) and animal.score(@wanted) == result }
  claim (result == 5) == @is_won()

  @pool.berths.map(berth => berth?.score(@wanted) else 0).max() else 0
}

// Returns false if the move is against the rules, or the game is over.
pub fn Game.play(edit self, move: Move, lexicon: Lexicon) -> Bool {
  spec next = (old @pool).after(move, lexicon)
  claim result == (not old @is_won() and next is not none)
  claim if result { @pool == next and identical(@wanted, old @wanted) }
  claim if result { @moves == old @moves + [move] } else { identical(self, old self) }

  if @is_won() { return false }
  @pool.play(move, lexicon) catch _ { return false }
  @moves.push(move)
  true
}

// Saved moves may come from another version of the page, so each is put to the rules again. This
// stops at the first that's refused.
pub fn Game.replayed(take self, moves: [Move], lexicon: Lexicon) -> Game {
  for move in moves {
    if not @play(move, lexicon) { break }
  }

  self
}

// A finished pool earns from one to three pearls.
pub fn pearls(snips: Int, par: Int) -> Int {
  claim 1 <= result <= 3
  claim (result == 3) == (snips <= par)
  claim (result == 1) == (snips - par > 2)

  if snips <= par { 3 } else if snips <= par + 2 { 2 } else { 1 }
}

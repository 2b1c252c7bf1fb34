// The tide pool, and the three moves that change it.
import json { Json }
import ./growth { Lexicon, is_piece_regrowth, is_stump_regrowth }
import ./starfish { Starfish, is_goal, place_count }

// A berth is room for one starfish. A pool keeps its berths, and never loses its last animal.
pub type Pool { pub readonly berths: List<Starfish?> }
  claim any berth in @berths { berth is not none }

// Where an arm is.
pub data Arm is Json { berth: Int, place: Int }

// A cut after the first `at` letters of an arm, with the words that its two parts grow into.
pub data Snip is Json { arm: Arm, at: Int, stump_word: Text, piece_word: Text }

pub type Move = snip(Snip) | join(from: Int, into: Int) | release(berth: Int)
pub Move is Json

pub type Refusal = no_starfish | not_offered | bad_word | no_room | too_many_arms | last_starfish

// Returns none unless there's at least one animal, and room for them all.
pub fn Pool.of(animals: [Starfish], room: Int) -> Pool? {
  if not (1 <= animals.size <= room) { return none }
  var berths: List<Starfish?> = List.filled(room, none)
  for berth in 1..animals.size { berths[berth] = animals[berth] }

  berths[0] = animals[0]
  Pool { berths }
}

pub fn Pool.starfish(self, berth: Int) -> Starfish? {
  if 0 <= berth < @berths.size { @berths[berth] } else { none }
}

pub fn Pool.word(self, arm: Arm) -> Text? { (try @starfish(arm.berth)).arms.get(arm.place) }

pub fn Pool.words(self) -> List<Text> { @berths.flat_map(berth => berth?.arms else []) }

// Where the next loose piece will settle.
pub fn Pool.free_berth(self) -> Int? {
  claim if result is some(berth) { @berths[berth] is none } else { not @berths.has(none) }

  @berths.find_where(berth => berth is none)
}

pub fn Pool.population(self) -> Int { @berths.count(berth => berth is not none) }

// The berth of a starfish that meets the goal.
pub fn Pool.winner(self, wanted: Set<Text>) -> Int? {
  claim if result is some(berth) { @starfish(berth) is some(animal) and is_goal(animal, wanted) }
  claim if result is none {
    every berth in @berths { not (berth is some(animal) and is_goal(animal, wanted)) }
  }

  @berths.find_where(berth => berth is some(animal) and animal.score(wanted) == place_count)
}

spec fn is_legal(snip: Snip, pool: Pool, lexicon: Lexicon) -> Bool {
  pool.word(snip.arm) is some(word)
    and growth.split(word, snip.at) is some(cut)
    and is_stump_regrowth(lexicon, cut, snip.stump_word)
    and is_piece_regrowth(lexicon, cut, snip.piece_word)
    and pool.berths.has(none)
}

// The words of the starfish in a berth. There are none if the berth is free.
pub fn Pool.arms(self, berth: Int) -> List<Text> { @starfish(berth)?.arms else [] }

// The stump regrows in its place, and the loose piece becomes a new animal in a free berth.
fn Pool.snip(edit self, snip: Snip, lexicon: Lexicon) {
  spec before = old self
  claim succeeds == is_legal(snip, before, lexicon)
  claim if fails { identical(self, before) }
  claim @berths.size == before.berths.size
  claim if succeeds { @word(snip.arm) == snip.stump_word }
  claim if succeeds {
    before.free_berth() is some(berth) and @arms(berth) == [snip.piece_word]
  }

  // No other arm is harmed, and no other arm appears.
  claim every arm: Arm {
    arm == snip.arm or arm.berth == before.free_berth() or @word(arm) == before.word(arm)
  }

  var parent = @starfish(snip.arm.berth) else fail Refusal.no_starfish
  word = @word(snip.arm) else fail Refusal.not_offered
  cut = growth.split(word, snip.at) else fail Refusal.not_offered
  if lexicon.fault(cut, :stump, snip.stump_word) is not none { fail Refusal.bad_word }
  if lexicon.fault(cut, :piece, snip.piece_word) is not none { fail Refusal.bad_word }
  nursery = @free_berth() else fail Refusal.no_room

  parent.regrow(snip.arm.place, snip.stump_word)
  @berths[snip.arm.berth] = parent
  @berths[nursery] = Starfish.comet(snip.piece_word)
}

// There's no way to make a cut that isn't offered.
pub proof fn legal_snips_are_offered(snip: Snip, pool: Pool, lexicon: Lexicon) {
  claim if is_legal(snip, pool, lexicon) {
    pool.word(snip.arm) is some(word) and lexicon.offer(word, snip.at) is not none
  }
}

pub fn Pool.can_join(self, from: Int, into: Int) -> Bool {
  (given, held) = (@arms(from).size, @arms(into).size)
  from != into and given > 0 and held > 0 and given + held <= place_count
}

// A join for each pair that can make one. The smaller starfish goes to the larger.
pub fn Pool.joins(self) -> List<Move> {
  var found = List<Move>()
  for later in 0..@berths.size {
    for earlier in 0..later {
      if not @can_join(later, earlier) { continue }
      is_later_larger = @arms(later).size > @arms(earlier).size
      found.push(if is_later_larger { :join(earlier, later) } else { :join(later, earlier) })
    }
  }

  found
}

// Two starfish that have no more than five arms between them become one.
fn Pool.join(edit self, from: Int, into: Int) {
  spec before = old self
  claim succeeds == before.can_join(from, into)
  claim if fails { identical(self, before) } else { @berths[from] is none }
  claim @berths.size == before.berths.size
  claim if succeeds { @arms(into) == before.arms(into) + before.arms(from) }
  claim every berth in 0..@berths.size {
    berth == from or berth == into or @berths[berth] == before.berths[berth]
  }

  if from == into { fail Refusal.no_starfish }
  giver = @starfish(from) else fail Refusal.no_starfish
  taker = @starfish(into) else fail Refusal.no_starfish
  @berths[into] = taker.joined_with(giver) else fail Refusal.too_many_arms
  @berths[from] = none
}

pub fn Pool.can_release(self, berth: Int) -> Bool {
  @starfish(berth) is not none and @population() > 1
}

// A starfish goes out to sea, which frees its berth.
fn Pool.release(edit self, berth: Int) {
  spec before = old self
  claim succeeds == before.can_release(berth)
  claim if fails { identical(self, before) } else { @berths[berth] is none }
  claim @berths.size == before.berths.size
  claim every other in 0..@berths.size { other == berth or @berths[other] == before.berths[other] }

  if @starfish(berth) is none { fail Refusal.no_starfish }
  if not @can_release(berth) { fail Refusal.last_starfish }
  @berths[berth] = none
}

pub fn Pool.play(edit self, move: Move, lexicon: Lexicon) {
  claim succeeds == match move {
    :snip(snip) => is_legal(snip, old self, lexicon)
    :join(from, into) => (old self).can_join(from, into)
    :release(berth) => (old self).can_release(berth)
  }

  claim if fails { identical(self, old self) }
  claim @berths.size == old @berths.size

  match move {
    :snip(snip) => @snip(snip, lexicon)
    :join(from, into) => @join(from, into)
    :release(berth) => @release(berth)
  }
}

// The pool as it would be after a move, or none if the move is refused.
pub fn Pool.after(self, move: Move, lexicon: Lexicon) -> Pool? {
  var next = self
  next.play(move, lexicon) catch _ { return none }
  next
}

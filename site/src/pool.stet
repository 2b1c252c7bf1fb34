// The tide pool, and the three moves that change it.
import json { Json }
import ./growth { Lexicon, is_piece_regrowth, is_stump_regrowth }
import ./starfish { Starfish, is_goal, place_count }

// A berth is room for one starfish. A pool keeps its berths, and never loses its last animal.
pub type Pool { pub readonly berths: List<Starfish?> }
  claim any berth in @berths { berth is not none }
  claim every method { @berths.size == old @berths.size }

// Where an arm is.
pub data Arm is Json { berth: Int, place: Int }

// A cut after the first `at` letters of an arm, with the words that its two parts grow into.
pub data Snip is Json { arm: Arm, at: Int, stump_word: Text, piece_word: Text }

pub type Move = snip(Snip) | join(from: Int, into: Int) | release(berth: Int)
pub Move is Json

pub type Refusal = no_starfish | not_offered | bad_word | no_room | too_many_arms | last_starfish

// Returns none unless there's at least one animal, and room for them all.
pub fn Pool.of(animals: [Starfish], room: Int) -> Pool? {
  claim (result is not none) == (1 <= animals.size <= room)
  claim if result is some(pool) {
    pool.berths.size == room and every berth in 0..room { pool.berths[berth] == animals.get(berth) }
  }

  if not (1 <= animals.size <= room) { return none }
  var berths: List<Starfish?> = List.filled(room, none)
  for berth in 1..animals.size { berths[berth] = animals[berth] }

  berths[0] = animals[0]
  Pool { berths }
}

pub fn Pool.starfish(self, berth: Int) -> Starfish? {
  claim result == (@berths.get(berth) else none)

  if 0 <= berth < @berths.size { @berths[berth] } else { none }
}

// The words of the starfish in a berth. There are none if the berth is free.
pub fn Pool.arms(self, berth: Int) -> List<Text> {
  claim if @berths.get(berth) is some(some(animal)) { result == animal.arms } else { result == [] }

  @starfish(berth)?.arms else []
}

pub fn Pool.word(self, arm: Arm) -> Text? {
  claim result == @arms(arm.berth).get(arm.place)

  (try @starfish(arm.berth)).arms.get(arm.place)
}

pub fn Pool.words(self) -> List<Text> {
  claim every word: Text {
    result.has(word) == any berth in 0..@berths.size { @arms(berth).has(word) }
  }

  @berths.flat_map(berth => berth?.arms else [])
}

// Where the next loose piece will settle.
pub fn Pool.free_berth(self) -> Int? {
  claim if result is some(berth) { @berths[berth] is none } else { not @berths.has(none) }

  @berths.find_where(berth => berth is none)
}

pub fn Pool.population(self) -> Int { @berths.count(berth => berth is not none) }

// The berth of a starfish that meets the goal.
pub fn Pool.winner(self, wanted: Set<Text>) -> Int? {
  claim if result is some(berth) { @starfish(berth) is some(animal) and is_goal(animal, wanted) }
  claim if result is none {
    every berth in @berths { not (berth is some(animal) and is_goal(animal, wanted)) }
  }

  @berths.find_where(berth => berth is some(animal) and animal.score(wanted) == place_count)
}

// Which moves may be made, and what each does. The claims hold the code to these.
pub spec fn is_allowed(move: Move, pool: Pool, lexicon: Lexicon) -> Bool {
  match move {
    :snip(snip) => is_legal(snip, pool, lexicon)
    :join(from, into) => are_joinable(pool, from, into)
    :release(berth) => is_releasable(pool, berth)
  }
}

spec fn is_legal(snip: Snip, pool: Pool, lexicon: Lexicon) -> Bool {
  pool.word(snip.arm) is some(word)
    and growth.split(word, snip.at) is some(cut)
    and is_stump_regrowth(lexicon, cut, snip.stump_word)
    and is_piece_regrowth(lexicon, cut, snip.piece_word)
    and pool.berths.has(none)
}

spec fn are_joinable(pool: Pool, from: Int, into: Int) -> Bool {
  from != into
    and pool.starfish(from) is some(giver)
    and pool.starfish(into) is some(taker)
    and giver.arms.size + taker.arms.size <= 5
}

spec fn is_releasable(pool: Pool, berth: Int) -> Bool {
  pool.starfish(berth) is not none
    and any other in 0..pool.berths.size { other != berth and pool.berths[other] is not none }
}

pub spec fn is_outcome(before: Pool, move: Move, after: Pool) -> Bool {
  after.berths.size == before.berths.size and match move {
    :snip(snip) => is_snipped(before, snip, after)
    :join(from, into) => is_joined(before, from, into, after)
    :release(berth) => is_released(before, berth, after)
  }
}

// The stump regrows in its place, and the loose piece becomes a new animal in a free berth. No
// other arm is harmed, and no other arm appears.
spec fn is_snipped(before: Pool, snip: Snip, after: Pool) -> Bool {
  before.free_berth() is some(nursery)
    and after.word(snip.arm) == snip.stump_word
    and after.arms(nursery) == [snip.piece_word]
    and every arm: Arm {
      arm == snip.arm or arm.berth == nursery or after.word(arm) == before.word(arm)
    }
}

// Two starfish become one, which has every arm of both.
spec fn is_joined(before: Pool, from: Int, into: Int, after: Pool) -> Bool {
  after.starfish(from) is none
    and after.arms(into) == before.arms(into) + before.arms(from)
    and every berth: Int {
      berth == from or berth == into or after.starfish(berth) == before.starfish(berth)
    }
}

// A starfish goes out to sea, which frees its berth.
spec fn is_released(before: Pool, berth: Int, after: Pool) -> Bool {
  after.starfish(berth) is none and every other: Int {
    other == berth or after.starfish(other) == before.starfish(other)
  }
}

fn Pool.snip(edit self, snip: Snip, lexicon: Lexicon) {
  claim succeeds == is_legal(snip, old self, lexicon)
  claim if fails { identical(self, old self) } else { is_snipped(old self, snip, self) }

  var parent = @starfish(snip.arm.berth) else fail Refusal.no_starfish
  word = @word(snip.arm) else fail Refusal.not_offered
  cut = growth.split(word, snip.at) else fail Refusal.not_offered
  if lexicon.fault(cut, :stump, snip.stump_word) is not none { fail Refusal.bad_word }
  if lexicon.fault(cut, :piece, snip.piece_word) is not none { fail Refusal.bad_word }
  nursery = @free_berth() else fail Refusal.no_room

  parent.regrow(snip.arm.place, snip.stump_word)
  @berths[snip.arm.berth] = parent
  @berths[nursery] = Starfish.comet(snip.piece_word)
}

// There's no way to make a cut that isn't offered.
pub proof fn legal_snips_are_offered(snip: Snip, pool: Pool, lexicon: Lexicon) {
  claim if is_legal(snip, pool, lexicon) {
    pool.word(snip.arm) is some(word) and lexicon.offer(word, snip.at) is not none
  }
}

pub fn Pool.can_join(self, from: Int, into: Int) -> Bool {
  claim result == are_joinable(self, from, into)

  (given, held) = (@arms(from).size, @arms(into).size)
  from != into and given > 0 and held > 0 and given + held <= place_count
}

spec fn is_listed(joins: [Move], pool: Pool, one: Int, other: Int) -> Bool {
  if are_joinable(pool, one, other) { joins.has(:join(one, other)) or joins.has(:join(other, one)) }
}

// A join for each pair that can make one. The smaller starfish goes to the larger.
pub fn Pool.joins(self) -> List<Move> {
  claim every move in result {
    move is :join(from, into)
      and are_joinable(self, from, into)
      and @arms(from).size <= @arms(into).size
  }

  claim every from: Int {
    every into: Int { is_listed(result, self, from, into) }
  }

  var found = List<Move>()
  for later in 0..@berths.size {
    invariant every from in 0..later {
      every into in 0..from { is_listed(found, self, from, into) }
    }

    for earlier in 0..later {
      invariant every into in 0..earlier { is_listed(found, self, later, into) }

      if not @can_join(later, earlier) { continue }
      is_later_larger = @arms(later).size > @arms(earlier).size
      found.push(if is_later_larger { :join(earlier, later) } else { :join(later, earlier) })
    }
  }

  found
}

fn Pool.join(edit self, from: Int, into: Int) {
  claim succeeds == are_joinable(old self, from, into)
  claim if fails { identical(self, old self) } else { is_joined(old self, from, into, self) }

  if from == into { fail Refusal.no_starfish }
  giver = @starfish(from) else fail Refusal.no_starfish
  taker = @starfish(into) else fail Refusal.no_starfish
  @berths[into] = taker.joined_with(giver) else fail Refusal.too_many_arms
  @berths[from] = none
}

pub fn Pool.can_release(self, berth: Int) -> Bool {
  claim result == is_releasable(self, berth)

  @starfish(berth) is not none and @population() > 1
}

fn Pool.release(edit self, berth: Int) {
  claim succeeds == is_releasable(old self, berth)
  claim if fails { identical(self, old self) } else { is_released(old self, berth, self) }

  if @starfish(berth) is none { fail Refusal.no_starfish }
  if not @can_release(berth) { fail Refusal.last_starfish }
  @berths[berth] = none
}

pub fn Pool.play(edit self, move: Move, lexicon: Lexicon) {
  claim succeeds == is_allowed(move, old self, lexicon)
  claim if fails { identical(self, old self) } else { is_outcome(old self, move, self) }

  match move {
    :snip(snip) => @snip(snip, lexicon)
    :join(from, into) => @join(from, into)
    :release(berth) => @release(berth)
  }
}

// The pool as it would be after a move, or none if the move is refused.
pub fn Pool.after(self, move: Move, lexicon: Lexicon) -> Pool? {
  claim (result is not none) == is_allowed(move, self, lexicon)
  claim if result is some(after) { is_outcome(self, move, after) }

  var next = self
  next.play(move, lexicon) catch _ { return none }
  next
}

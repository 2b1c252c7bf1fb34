// Looks for a way to win. It's a beam search: after each snip, only the best few pools are kept.
import ../game { Game, is_win, price, snip_count }
import ../growth { Cut, Lexicon }
import ../pool { Arm, Move, Pool, Snip }
import ./prospects { Prospects }

const beam_width = 20
const most_snips = 10

// A pool, and the moves that reach it.
data Line { pool: Pool, moves: List<Move> }

// Moves that win from here. They're not always the fewest, and none doesn't mean that it's
// hopeless. `known_way` is from the pool's start, and is followed unless the search beats it.
pub fn plan(game: Game, lexicon: Lexicon, known_way: [Move] = []) -> List<Move>? {
  claim if result is some(moves) { is_win(game, moves, lexicon) }
  claim if game.moves == [] and game.replayed(known_way, lexicon).is_won() {
    result is some(moves) and moves.sum(price) <= known_way.sum(price)
  }

  found = checked_search(game, lexicon)
  known = rest_of(known_way, game, lexicon) else return found
  if found is some(moves) and snip_count(moves) < snip_count(known) { moves } else { known }
}

// What's left of a way, if the game has kept to it. A word that has been added can make it win
// early.
fn rest_of(way: [Move], game: Game, lexicon: Lexicon) -> List<Move>? {
  if not way.starts_with(game.moves) { return none }
  end = game.replayed(way[game.moves.size..], lexicon)
  if end.is_won() { end.moves[game.moves.size..] } else { none }
}

fn checked_search(game: Game, lexicon: Lexicon) -> List<Move>? {
  claim if result is some(moves) { is_win(game, moves, lexicon) }

  // The search only proposes. The rules decide.
  moves = try search(game, lexicon)
  if game.is_won_by(moves, lexicon) { moves } else { none }
}

fn search(game: Game, lexicon: Lexicon) -> List<Move>? {
  prospects = Prospects(lexicon, game.wanted)
  var seen = Set<Text>()
  var lines: List<Line> = [Line { pool: game.pool, moves: [] }]
  for _ in 0..=most_snips {
    var open = List<Line>()
    for line in with_rearrangements(lines, edit seen, lexicon) {
      if line.pool.winner(game.wanted) is not none { return line.moves }
      if line.pool.free_berth() is not none { open.push(line) }
    }

    lines = best_of(open, prospects).flat_map(line => snips_from(line, prospects, lexicon))
  }

  none
}

fn best_of(lines: [Line], prospects: Prospects) -> List<Line> {
  var ranked = List.filled_by(lines.size, index => (rank(lines[index].pool, prospects), index))
  ranked.sort()
  ranked.truncate(beam_width)
  ranked.map(((_, index)) => lines[index])
}

// Lower is better. Only one starfish can win, so the best counts for far more than the rest.
fn rank(pool: Pool, prospects: Prospects) -> (Int, Int) {
  animals = pool.berths.filter_map(berth => berth)
  worths = animals.map(animal => max(prospects.worth(animal), 0))
  snips = animals.map(animal => prospects.snips_needed(animal)).min() else 0
  (snips, -((worths.max() else 0) * 4 + worths.sum()))
}

// The lines, and all that joining and releasing can make of them, less any that have been seen.
fn with_rearrangements(lines: [Line], edit seen: Set<Text>, lexicon: Lexicon) -> List<Line> {
  var found = List<Line>()
  for line in lines {
    if seen.add(fingerprint(line.pool)) { found.push(line) }
  }

  var index = 0
  while index < found.size {
    line = copy found[index]
    for move in line.pool.joins() + releases(line.pool) {
      next = line.then(move, lexicon) else continue
      if seen.add(fingerprint(next.pool)) { found.push(next) }
    }

    index += 1
  }

  found
}

// Releasing is only ever needed to make room.
fn releases(pool: Pool) -> List<Move> {
  if pool.free_berth() is not none { return [] }
  List.filled_by(pool.berths.size, berth => Move.release(berth))
}

// Pools that differ only in their order are the same to the search.
fn fingerprint(pool: Pool) -> Text {
  List.filled_by(pool.berths.size, berth => pool.arms(berth).sorted().join(" ")).sorted().join("/")
}

fn snips_from(line: Line, prospects: Prospects, lexicon: Lexicon) -> List<Line> {
  taken = line.pool.words()
  var found = List<Line>()
  for berth in 0..line.pool.berths.size {
    for place, word in line.pool.arms(berth) {
      for cut in prospects.cuts(word) {
        snips = snips_at(Arm { berth, place }, cut, prospects, taken)
        found.append(snips.filter_map(snip => line.then(:snip(snip), lexicon)))
      }
    }
  }

  found
}

fn snips_at(arm: Arm, cut: Cut, prospects: Prospects, taken: [Text]) -> List<Snip> {
  piece_words = prospects.candidates(cut, :piece, taken)
  prospects.candidates(cut, :stump, taken).flat_map(stump_word => {
    piece_words.map(piece_word => Snip { arm, at: cut.stump.size, stump_word, piece_word })
  })
}

fn Line.then(self, move: Move, lexicon: Lexicon) -> Line? {
  Line { pool: try @pool.after(move, lexicon), moves: @moves + [move] }
}

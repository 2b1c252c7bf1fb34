import random
import ../game { Game }
import ../growth { Lexicon }
import ../levels { Level, level_with_id, levels }
import ../pool { Arm, Snip }
import ../words { load_lexicon }
import ./planner

// A toy game has only three moves, so a player's own often falls on a planned way. It's won by a
// last move that fits all those before it.
type Choice = release | short_snip | long_snip

fn Choice.move(self) -> Move {
  if self == :release { return :release(0) }
  :snip(Snip { arm: Arm { berth: 0, place: 0 }, at: Int(self), stump_word: "", piece_word: "" })
}

fn code_of(moves: [Move]) -> Int {
  var code = 1
  for move in moves {
    code = (code * 3 + (Choice.all.find_where(choice => choice.move() == move) else 0)) % 1000003
  }

  code
}

fn winning_move(moves: [Move]) -> Move { :join(code_of(moves), 0) }

// Like the real search, this always gives one position the same answer. But it far more often
// misses, or disagrees with its answer for the position before.
fn toy_search(moves: [Move], seed: u8) -> List<Move>? {
  var rng = random.new(code_of(moves) * 256 + Int(seed))
  if rng.below(6) == 0 { return none }
  way = List.filled_by(rng.below(7), _ => Choice.all[rng.below(3)].move())
  way + [winning_move(moves + way)]
}

// Where there's no way to win, that's worse than any.
fn cost(way: List<Move>?) -> Int { way?.count(move => move is :snip(_)) else Int.max_value() }

// The moves that a player would make from here by following the hints to the end.
fn way_by_hints(take guide: Guide, played: [Move], seed: u8) -> List<Move>? {
  var way = List<Move>()
  while way.last() is not some(:join(_, _)) {
    guide.ask(() => toy_search(played + way, seed))
    way.push(try guide.way?.first())
    guide.follow(played + way)
  }

  expect way.last() == winning_move(played + way[..way.size - 1])
  way
}

type Deed = ask | obey | play(Choice) | undo | start_over | slip(asks_between: Bool)

// A move on the board, with the way that the hints would have taken from just before it.
data Turn { move: Move, is_own: Bool, way_before: List<Move>? }

// A player of the toy game, who holds the hints to their promises.
type Player {
  seed: u8,
  memory: Memory = Memory(),
  turns: List<Turn> = [],
  // Whether the player has taken back a move of their own since the last hint.
  has_repented: Bool = false,
}

fn Player.moves(self) -> List<Move> { @turns.map(turn => turn.move) }

fn Player.way(self) -> List<Move>? { way_by_hints(@memory.guide, @moves(), @seed) }

fn Player.ask(edit self) {
  (moves, seed) = (@moves(), copy @seed)
  @memory.ask(() => toy_search(moves, seed))
  @has_repented = false
  expect @memory.guide.is_asked()
}

fn Player.play(edit self, move: Move) {
  is_own = not (@memory.guide.is_asked() and @memory.guide.way?.first() == move)
  @turns.push(Turn { move, is_own, way_before: @way() })
  @memory.follow(@moves())
}

fn Player.go_back(edit self, to: Int) {
  undone = List.filled_by(@turns.size - to, index => @turns[to + index])
  way_left = @way()
  @turns.truncate(to)
  @memory.follow(@moves())
  if undone.any(turn => turn.is_own) {
    @has_repented = true
    expect cost(@way()) <= cost(toy_search(@moves(), @seed))
  } else if not @has_repented {
    expect @way() == way_left.map(rest => undone.map(turn => turn.move) + rest)
  }

  expect cost(@way()) <= cost(undone[0].way_before)
}

// Start over, and then Undo.
fn Player.slip(edit self, asks_between: Bool) {
  (turns, way, had_repented) = (copy @turns, @way(), copy @has_repented)
  @go_back(0)
  if asks_between { @ask() }
  @turns = turns
  @memory.follow(@moves(), is_restored: true)
  @has_repented = had_repented or @turns.any(turn => turn.is_own)
  expect cost(@way()) <= cost(way)
  if not @has_repented { expect @way() == way }
}

fn Player.act(edit self, deed: Deed) {
  match deed {
    :ask => @ask()
    :obey => {
      @ask()
      if @memory.guide.way is some(way) and way.size > 1 {
        (next, rest) = (copy way[0], List.filled_by(way.size - 1, index => way[index + 1]))
        @play(next)
        expect @way() == rest
      }
    }
    :play(choice) => @play(choice.move())
    :undo => if not @turns.is_empty() { @go_back(@turns.size - 1) }
    :start_over => if not @turns.is_empty() { @go_back(0) }
    :slip(asks_between) => if not @turns.is_empty() { @slip(asks_between) }
  }

  // A hint that's showing is the one that a press would give.
  if @memory.guide.is_asked() { expect @memory.guide.way == @way() }
}

test "the hints keep to one way, and nothing that's taken back makes it longer" (
  seed: u8,
  deeds: List<Deed>,
) {
  var player = Player { seed }
  for deed in deeds { player.act(deed) }
}

// Drawn lists are mostly short, so this tries every sequence of a few deeds.
test "in every short game, nothing that's taken back makes the hints' way longer" {
  set_time_limit(120s)
  for seed in 0..4 { try_all(Player { seed: u8(seed) }, 6) }
}

fn try_all(player: Player, depth: Int) {
  if depth == 0 { return }
  for deed in [
    Deed.ask,
    :obey,
    :play(:release),
    :play(:short_snip),
    :undo,
    :start_over,
    :slip(false),
  ] {
    var next = copy player
    next.act(deed)
    try_all(next, depth - 1)
  }
}

// A legal move that takes no thought.
fn blunder(game: Game, lexicon: Lexicon) -> Move {
  if game.pool.free_berth() is none { return :release(0) }
  for berth in 0..game.pool.berths.size {
    for place, word in game.pool.arms(berth) {
      at = lexicon.offered_cuts(word).last() else continue
      cut = lexicon.offer(word, at) else panic("{word} has no such cut")
      (stump_word, piece_word) =
        (lexicon.regrowths(cut, :stump)[0], lexicon.regrowths(cut, :piece)[0])
      return :snip(Snip { arm: Arm { berth, place }, at, stump_word, piece_word })
    }
  }

  panic("nothing can be cut")
}

fn Memory.ask_in(edit self, game: Game, lexicon: Lexicon, known_way: [Move]) {
  @follow(game.moves)
  @ask(() => planner.plan(game, lexicon, known_way))
}

test "the hints win each pool in par, though a blunder is made and undone before every move" {
  set_time_limit(240s)
  expect_hints_win_in_par(levels)
}

test "the hints win a deep tide in par, though a blunder is made and undone before every move" {
  set_time_limit(240s)
  ids = ["deep-2026-01-01", "deep-2027-03-01", "deep-2027-03-10"]
  expect_hints_win_in_par(ids.map(id => level_with_id(id) else panic("{id} is no pool")))
}

fn expect_hints_win_in_par(pools: [Level]) {
  lexicon = load_lexicon()
  for level in pools {
    var memory = Memory()

    // The second game begins with Start over.
    for has_blunders in [true, false] {
      var game = level.start()
      while not game.is_won() and game.snips() <= level.par {
        if has_blunders {
          var astray = copy game
          expect astray.play(blunder(game, lexicon), lexicon)
          memory.follow(game.moves)
          memory.ask_in(astray, lexicon, level.known_way)
        }

        memory.ask_in(game, lexicon, level.known_way)
        expect game.play(memory.guide.way?.first() else panic("{level.id} has no hint"), lexicon)
      }

      expect (level.id, game.snips()) == (level.id, level.par)
    }
  }
}

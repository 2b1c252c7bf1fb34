import ./pool { Arm, Move, Snip }
import ./words { load_lexicon }

fn number(text: Str) -> Int { text.to_int() else panic("{text} is no number") }

// A step is "plan|et plank comet", "join 2 1" or "release 0".
fn move_for(step: Str, pool: Pool) -> Move {
  match step.words().list() {
    ["join", from, into] => :join(number(from), number(into))
    ["release", berth] => :release(number(berth))
    [cut, stump_word, piece_word] => {
      at = cut.find('|') else panic("{cut} has no bar")
      :snip(Snip { arm: arm_of(cut.replace("|", ""), pool), at, stump_word, piece_word })
    }
    else => panic("{step} isn't a step")
  }
}

fn arm_of(word: Str, pool: Pool) -> Arm {
  for berth in 0..pool.berths.size {
    if pool.arms(berth).find(word) is some(place) { return Arm { berth, place } }
  }

  panic("{word} isn't in the pool")
}

const solutions: List<Text> = [
  "plan|et plank comet, join 2 1",
  "wal|let walrus piglet, join 1 0",
  "cr|own cream brown, gar|den garnet golden, join 1 0, join 2 0",
]

test "every pool can be won in par" {
  lexicon = load_lexicon()
  expect solutions.size == levels.size
  for index, level in levels {
    var game = level.start()
    for step in solutions[index].split(',') { expect game.play(move_for(step, game.pool), lexicon) }

    expect game.is_won() and game.snips() == level.par
  }
}

test "every pool has its own id, and begins with words from the list" {
  lexicon = load_lexicon()
  expect Set.of(levels.map(level => level.id)).size == levels.size
  for level in levels {
    for word in level.animals.join(" ").words() { expect lexicon.words.has(word) }
  }
}

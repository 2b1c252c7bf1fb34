import ./growth { Side }
import ./helpers { cut_of, snip_move }
import ./pool { Arm, Move }
import ./words { load_lexicon }

fn number(text: Str) -> Int { text.to_int() else panic("{text} is no number") }

// A step is "plan|et plank comet", "join 2 1" or "release 0".
fn move_for(step: Str, pool: Pool) -> Move {
  match step.words().list() {
    ["join", from, into] => :join(number(from), number(into))
    ["release", berth] => :release(number(berth))
    [cut, stump_word, piece_word] => {
      Arm { berth, place } = arm_of(cut_of(cut).word(), pool)
      snip_move(berth, place, cut, stump_word, piece_word)
    }
    else => panic("{step} isn't a step")
  }
}

fn arm_of(word: Str, pool: Pool) -> Arm {
  for berth in 0..pool.berths.size {
    if pool.arms(berth).find(word) is some(place) { return Arm { berth, place } }
  }

  panic("{word} isn't in the pool")
}

const solutions: List<Text> = [
  "plan|et plank comet, join 2 1",
  "wal|let walrus piglet, join 1 0",
  "cr|own cream brown, gar|den garnet golden, join 1 0, join 2 0",
  "spi|der spine shoulder, thr|one throat bone, join 1 0, join 2 0, b|utter brain clutter",
  "cap|tain capsicum plantain, join 1 0, par|rot parsnip carrot, join 1 0, lett|er lettuce water",
  "car|rot cardinal parrot, join 2 0, mag|net magpie cygnet, join 2 0, jun|gle junk eagle, join 2 0",
  "dra|gon dray wagon, join 1 0, ket|tle ketch shuttle, join 1 0, dr|ay dragster subway, join 1 0",
  "tr|easure trio measure, join 1 0, t|rio tone oratorio, join 1 0, t|one trio trombone, join 1 0, tr|io trumpet adagio, join 1 0",
  "sun|set sunhat corset, tur|tle turban mantle, join 2 1, bu|cket buck jacket, join 2 1, bu|ck bulk sock, join 2 1, turb|an turbo cardigan, join 2 1",
  "win|ter wind twister, for|est fort tempest, join 2 1, win|d windy cloud, join 2 1, win|dy wind cloudy, join 2 1, win|d wink cold, join 2 1",
  "pic|nic pick conic, coni|c conifer lilac, join 2 1, pi|ck pine shamrock, join 2 1, p|ine palm vine, join 2 1, pa|lm pansy elm, join 2 1",
  "release 1, tea|pot teal spot, join 1 0, t|eal tuna seal, join 1 0, sp|ot sponge turbot, join 1 0, mi|rror mice error, release 1, m|ice mussel plaice",
]

test "every pool can be won in par" {
  lexicon = load_lexicon()
  expect solutions.size == levels.size
  for index, level in levels {
    var game = level.start()
    for step in solutions[index].split(',') { expect game.play(move_for(step, game.pool), lexicon) }

    expect game.is_won() and game.snips() == level.par
  }
}

test "every pool has its own id, and begins with words from the list" {
  lexicon = load_lexicon()
  expect Set.of(levels.map(level => level.id)).size == levels.size
  for level in levels {
    for word in level.animals.join(" ").words() { expect lexicon.words.has(word) }
  }
}

test "the pools keep the ids that players' progress is saved under" {
  ids = "first-snip two-for-one paint-box anatomy tight-squeeze two-broods second-growth solo tough-shell change-of-air stepping-stones low-tide"
  for id in ids.words() { expect level_with_id(id)?.id == id }
}

test "the tips tell the truth about their words" {
  lexicon = load_lexicon()
  expect lexicon.offered_cuts("oyster") == []
  for word in Subject.weather.words() { expect not word.starts_with("l") }

  plants = Subject.garden.words()
  for word in ["picnic", "biscuit", "blanket"] {
    for at in lexicon.offered_cuts(word) {
      cut = growth.split(word, at) else panic("{word} has no such cut")
      expect Side.all.all(side => not lexicon.regrowths(cut, side).any(grown => plants.has(grown)))
    }
  }
}

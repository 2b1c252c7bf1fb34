// What the word list offers toward one subject, indexed so that a search can ask quickly.
import ../growth { Cut, Lexicon, Side, is_offered, is_regrowth, split }
import ../starfish { Starfish, place_count }

// What one arm is worth. The best cut of an unwanted word may give one wanted word, or two.
const wanted_worth = 10
const stump_worth = 4
const piece_worth = 1
const uncuttable_worth = -30

// More snips than any search looks ahead.
const hopeless = 100

// The words that begin, or end, with each run of letters.
type Index = Map<Text, List<Text>>

// Whether a word is these letters, with more on their open end.
spec fn completes(word: Str, part: Str, side: Side) -> Bool {
  0 < part.size < word.size
    and if side == :stump { word.starts_with(part) } else { word.ends_with(part) }
}

spec fn is_filed(index: Index, part: Str, word: Str) -> Bool {
  index.get(part) is some(words) and words.has(word)
}

spec fn is_index_of(index: Index, lexicon: Lexicon, side: Side) -> Bool {
  every part: Text {
    every word: Text {
      is_filed(index, part, word) == (lexicon.words.has(word) and completes(word, part, side))
    }
  }
}

pub type Prospects {
  lexicon: ProofOnly<Lexicon>,
  wanted: Set<Text>,
  by_stump: Index,
  by_piece: Index,
  promises: Map<Text, Int> = Map(),
  // The words that are wanted, or whose stumps can be regrown until they are.
  hopeful: Set<Text> = Set(),
}
  claim is_index_of(@by_stump, @lexicon, :stump) and is_index_of(@by_piece, @lexicon, :piece)

pub fn Prospects.new(lexicon: Lexicon, wanted: Set<Text>) -> Prospects {
  claim identical(result.lexicon, lexicon)

  var prospects = Prospects {
    lexicon: proof_only(lexicon),
    wanted,
    by_stump: index_of(lexicon, wanted, :stump),
    by_piece: index_of(lexicon, wanted, :piece),
  }

  for word in lexicon.words { prospects.promises[word] = prospects.promise(word) }

  prospects.hopeful = prospects.find_hopeful()
  prospects
}

fn index_of(lexicon: Lexicon, wanted: Set<Text>, side: Side) -> Index {
  claim is_index_of(result, lexicon, side)

  var index = Index()

  // Wanted words go in first, so that they lead each list.
  for word in wanted {
    invariant every part: Text {
      every other: Text {
        is_filed(index, part, other)
          == (lexicon.words.has(other)
            and completes(other, part, side)
            and wanted.has(other)
            and not _rest.has(other))
      }
    }

    if lexicon.words.has(word) { file(edit index, word, side) }
  }

  for word in lexicon.words {
    invariant every part: Text {
      every other: Text {
        is_filed(index, part, other)
          == (lexicon.words.has(other)
            and completes(other, part, side)
            and (wanted.has(other) or not _rest.has(other)))
      }
    }

    if not wanted.has(word) { file(edit index, word, side) }
  }

  index
}

fn file(edit index: Index, word: Str, side: Side) {
  claim every part: Text {
    every other: Text {
      is_filed(index, part, other)
        == (is_filed(old index, part, other) or (other == word and completes(word, part, side)))
    }
  }

  for at in 1..word.size {
    invariant every part: Text {
      every other: Text {
        is_filed(index, part, other)
          == (is_filed(old index, part, other)
            or (other == word
              and completes(word, part, side)
              and (if side == :stump { part.size } else { word.size - part.size }) < at))
      }
    }

    index.get_or_insert(if side == :stump { word[..at] } else { word[at..] }, []).push(word)
  }
}

fn Prospects.completions(self, cut: Cut, side: Side) -> [Text] {
  from self
  claim every word: Text {
    result.has(word) == (@lexicon.words.has(word) and completes(word, cut.part(side), side))
  }

  match side {
    :stump => @by_stump.get(cut.stump) else []
    :piece => @by_piece.get(cut.piece) else []
  }
}

// The cuts that the game offers. Lexicon.offered_cuts would read the whole list for each.
pub fn Prospects.cuts(self, word: Str) -> List<Cut> {
  claim every cut: Cut {
    result.has(cut) == (cut.stump + cut.piece == word and is_offered(@lexicon, cut))
  }

  var cuts = List<Cut>()
  for at in 1..word.size {
    invariant every cut: Cut {
      cuts.has(cut)
        == (cut.stump + cut.piece == word and cut.stump.size < at and is_offered(@lexicon, cut))
    }

    cut = split(word, at) else continue
    if @offers(cut, word) { cuts.push(cut) }
  }

  cuts
}

fn Prospects.offers(self, cut: Cut, word: Str) -> Bool {
  Side.all.all(side => @completions(cut, side).any(other => other != word))
}

// This works back from the wanted words, to each word that can be cut to one of their stumps.
fn Prospects.find_hopeful(self) -> Set<Text> {
  var found = @wanted, waiting = @wanted.keys(), stumps = Set<Text>()
  while waiting.pop() is some(goal) {
    for at in 1..goal.size {
      if not stumps.add(goal[..at]) { continue }
      for word in @by_stump.get(goal[..at]) else [] {
        if found.has(word) { continue }
        if split(word, at) is some(cut) and @offers(cut, word) {
          found.add(word)
          waiting.push(word)
        }
      }
    }
  }

  found
}

// What a word is worth as something to cut.
fn Prospects.promise(self, word: Str) -> Int {
  @cuts(word).map(cut => @gain(cut, :stump, stump_worth) + @gain(cut, :piece, piece_worth)).max()
    else uncuttable_worth
}

fn Prospects.gain(self, cut: Cut, side: Side, worth: Int) -> Int {
  if @wanted.has(@completions(cut, side)[0]) { worth } else { 0 }
}

pub fn Prospects.worth(self, animal: Starfish) -> Int {
  var total = 0
  for place, word in animal.arms {
    total += if animal.counts(place, @wanted) { wanted_worth } else { @promises.get(word) else 0 }
  }

  total
}

// A hopeful guess at the snips that it needs. Each unwanted arm has to be cut, twice if its stump
// can't become a wanted word at once, and each snip makes one new arm for an empty place.
pub fn Prospects.snips_needed(self, animal: Starfish) -> Int {
  var repairs = 0
  for place, word in animal.arms {
    if animal.counts(place, @wanted) { continue }
    promise = @promises.get(word) else 0
    if promise < 0 or not @hopeful.has(word) { return hopeless }
    repairs += if promise >= stump_worth { 1 } else { 2 }
  }

  max(repairs, place_count - animal.arms.size)
}

// The regrowths that are worth trying: a wanted word that isn't `taken`, and a stepping stone.
pub fn Prospects.candidates(self, cut: Cut, side: Side, taken: [Text]) -> List<Text> {
  claim every word in result { is_regrowth(@lexicon, cut, side, word) }
  claim if is_offered(@lexicon, cut) { not result.is_empty() }

  old_word = cut.word()
  var prize: Text? = none, stone: Text? = none, stone_promise = 0
  for index, word in @completions(cut, side) {
    invariant if prize is some(chosen) { is_regrowth(@lexicon, cut, side, chosen) }
    invariant if stone is some(chosen) { is_regrowth(@lexicon, cut, side, chosen) }
    invariant if prize is none and stone is none {
      every seen in @completions(cut, side)[..index] { seen == old_word }
    }

    if word == old_word { continue }
    if @wanted.has(word) and not taken.has(word) {
      // Shorter words tend to be better known.
      if word.size < (prize?.size else Int.max_value()) { prize = word }
      continue
    }

    promise = @promises.get(word) else 0
    if stone is none or promise > stone_promise { (stone, stone_promise) = (word, promise) }
  }

  [prize, stone].filter_map(word => word)
}

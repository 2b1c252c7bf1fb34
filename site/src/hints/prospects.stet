// What the word list offers toward one subject, indexed so that a search can ask quickly.
import ../growth { Cut, Lexicon, Side, split }
import ../starfish { Starfish, place_count }

// What one arm is worth. The best cut of an unwanted word may give one wanted word, or two.
const wanted_worth = 10
const stump_worth = 4
const piece_worth = 1
const uncuttable_worth = -30

// More snips than any search looks ahead.
const hopeless = 100

// The words that begin, or end, with each run of letters.
type Index = Map<Text, List<Text>>

pub type Prospects {
  wanted: Set<Text>,
  by_stump: Index = Map(),
  by_piece: Index = Map(),
  promises: Map<Text, Int> = Map(),
}

pub fn Prospects.new(lexicon: Lexicon, wanted: Set<Text>) -> Prospects {
  var prospects = Prospects { wanted }

  // Wanted words go in first, so that they lead each list.
  for word in wanted { prospects.file(word) }
  for word in lexicon.words {
    if not wanted.has(word) { prospects.file(word) }
  }

  for word in lexicon.words { prospects.promises[word] = prospects.promise(word) }

  prospects
}

fn Prospects.file(edit self, word: Str) {
  for at in 1..word.size {
    @by_stump.get_or_insert(word[..at], []).push(word)
    @by_piece.get_or_insert(word[at..], []).push(word)
  }
}

fn Prospects.completions(self, cut: Cut, side: Side) -> [Text] {
  from self

  match side {
    :stump => @by_stump.get(cut.stump) else []
    :piece => @by_piece.get(cut.piece) else []
  }
}

// A word completes its own parts, so it takes two completions to have another.
pub fn Prospects.cuts(self, word: Str) -> List<Cut> {
  var cuts = List<Cut>()
  for at in 1..word.size {
    cut = split(word, at) else continue
    if Side.all.all(side => @completions(cut, side).size > 1) { cuts.push(cut) }
  }

  cuts
}

// What a word is worth as something to cut.
fn Prospects.promise(self, word: Str) -> Int {
  @cuts(word).map(cut => @gain(cut, :stump, stump_worth) + @gain(cut, :piece, piece_worth)).max()
    else uncuttable_worth
}

fn Prospects.gain(self, cut: Cut, side: Side, worth: Int) -> Int {
  if @wanted.has(@completions(cut, side)[0]) { worth } else { 0 }
}

pub fn Prospects.worth(self, animal: Starfish) -> Int {
  var total = 0
  for place, word in animal.arms {
    total += if animal.counts(place, @wanted) { wanted_worth } else { @promises.get(word) else 0 }
  }

  total
}

// A hopeful guess at the snips that it needs. Each unwanted arm has to be cut, twice if its stump
// can't become a wanted word at once, and each snip makes one new arm for an empty place.
pub fn Prospects.snips_needed(self, animal: Starfish) -> Int {
  var repairs = 0
  for place, word in animal.arms {
    if animal.counts(place, @wanted) { continue }
    promise = @promises.get(word) else 0
    if promise < 0 or not @has_useful_initial(word) { return hopeless }
    repairs += if promise >= stump_worth { 1 } else { 2 }
  }

  max(repairs, place_count - animal.arms.size)
}

// However often an arm is cut, it keeps its first letter.
fn Prospects.has_useful_initial(self, word: Str) -> Bool {
  @by_stump.get(word[..1]) is some(words) and @wanted.has(words[0])
}

// The regrowths that are worth trying: a wanted word that isn't `taken`, and a stepping stone.
pub fn Prospects.candidates(self, cut: Cut, side: Side, taken: [Text]) -> List<Text> {
  old_word = cut.word()
  var prize: Text? = none, stone: Text? = none, stone_promise = 0
  for word in @completions(cut, side) {
    if word == old_word { continue }
    if @wanted.has(word) and not taken.has(word) {
      // Shorter words tend to be better known.
      if word.size < (prize?.size else Int.max_value()) { prize = word }
      continue
    }

    promise = @promises.get(word) else 0
    if stone is none or promise > stone_promise { (stone, stone_promise) = (word, promise) }
  }

  [prize, stone].filter_map(word => word)
}

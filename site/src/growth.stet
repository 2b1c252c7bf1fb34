// The rules for words: where one can be cut, and what its two parts may grow into.

// The words that may be grown. They're written in lowercase letters from a to z.
pub data Lexicon { words: Set<Text> }

// A word in two parts. PLANET cut after PLAN has the stump "plan" and the loose piece "et".
pub data Cut { stump: Text, piece: Text }

pub type Side = stump | piece

// Why a word can't be grown from one part of a cut.
pub type Fault = part_changed | not_grown | same_word | unlisted

pub fn Cut.word(self) -> Text { @stump + @piece }

// The letters that one side keeps.
pub fn Cut.part(self, side: Side) -> Str {
  match side {
    :stump => @stump
    :piece => @piece
  }
}

// One side's part, with new letters on its open end.
pub fn Cut.joined(self, side: Side, letters: Str) -> Text {
  match side {
    :stump => @stump + letters
    :piece => letters + @piece
  }
}

pub fn Cut.is_kept_by(self, side: Side, word: Str) -> Bool {
  match side {
    :stump => word.starts_with(@stump)
    :piece => word.ends_with(@piece)
  }
}

// Whether a word has one side's letters, and more.
pub fn Cut.is_outgrown_by(self, side: Side, word: Str) -> Bool {
  @is_kept_by(side, word) and word.size > @part(side).size
}

// The brief's rules, in its own terms. The claims hold the code to these.
pub spec fn is_stump_regrowth(lexicon: Lexicon, cut: Cut, word: Str) -> Bool {
  lexicon.words.has(word)
    and word.starts_with(cut.stump)
    and word.size > cut.stump.size
    and word != cut.stump + cut.piece
}

pub spec fn is_piece_regrowth(lexicon: Lexicon, cut: Cut, word: Str) -> Bool {
  lexicon.words.has(word)
    and word.ends_with(cut.piece)
    and word.size > cut.piece.size
    and word != cut.stump + cut.piece
}

pub spec fn is_regrowth(lexicon: Lexicon, cut: Cut, side: Side, word: Str) -> Bool {
  match side {
    :stump => is_stump_regrowth(lexicon, cut, word)
    :piece => is_piece_regrowth(lexicon, cut, word)
  }
}

pub spec fn is_offered(lexicon: Lexicon, cut: Cut) -> Bool {
  cut.stump.size > 0
    and cut.piece.size > 0
    and (any word in lexicon.words { is_stump_regrowth(lexicon, cut, word) })
    and (any word in lexicon.words { is_piece_regrowth(lexicon, cut, word) })
}

// Returns none if `word` may be grown on that side of the cut.
pub fn Lexicon.fault(self, cut: Cut, side: Side, word: Str) -> Fault? {
  claim (result is none) == is_regrowth(self, cut, side, word)

  if not cut.is_kept_by(side, word) { return :part_changed }
  if word.size <= cut.part(side).size { return :not_grown }
  if word == cut.word() { return :same_word }
  if not @words.has(word) { return :unlisted }
  none
}

// Every word that may be grown on one side of a cut, in the list's order.
pub fn Lexicon.regrowths(self, cut: Cut, side: Side) -> List<Text> {
  claim every word in result { is_regrowth(self, cut, side, word) }
  claim every word in @words {
    if is_regrowth(self, cut, side, word) { result.has(word) }
  }

  var found = List<Text>()
  for word in @words {
    if @fault(cut, side, word) is none { found.push(word) }
  }

  found
}

fn Lexicon.can_regrow(self, cut: Cut, side: Side) -> Bool {
  for word in @words {
    if @fault(cut, side, word) is none { return true }
  }

  false
}

// The cut after the first `at` letters of a word, if that leaves some on both sides.
pub fn split(word: Str, at: Int) -> Cut? {
  claim (result is not none) == (0 < at < word.size)
  claim if result is some(cut) { cut.stump + cut.piece == word and cut.stump.size == at }

  if not (0 < at < word.size) { return none }
  Cut { stump: word[..at], piece: word[at..] }
}

// The same cut, if the game offers it.
pub fn Lexicon.offer(self, word: Str, at: Int) -> Cut? {
  claim if result is some(cut) { cut == split(word, at) and is_offered(self, cut) }
  claim if split(word, at) is some(cut) and is_offered(self, cut) { result == cut }

  cut = try split(word, at)
  if @can_regrow(cut, :stump) and @can_regrow(cut, :piece) { cut } else { none }
}

// Where a word can be cut, each as the number of letters that the stump would keep.
pub fn Lexicon.offered_cuts(self, word: Str) -> List<Int> {
  claim every at: Int { result.has(at) == (@offer(word, at) is not none) }

  var found = List<Int>()
  for at in 1..word.size {
    invariant every other: Int {
      found.has(other) == (other < at and @offer(word, other) is not none)
    }

    if @offer(word, at) is not none { found.push(at) }
  }

  found
}

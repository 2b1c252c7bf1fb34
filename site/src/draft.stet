// A snip that the player is still working on. Nothing happens to the pool until it's finished.
import ./growth { Cut, Fault, Lexicon, Side, is_regrowth }
import ./plural { Plural, as_plural, beginnings_of_a_plural, is_made_from, singular_of, stems }
import ./pool { Arm, Pool, Snip, is_allowed }

pub data Draft {
  arm: Arm,
  word: Text,
  // This is none until the player has chosen where to cut.
  cut: Cut? = none,
  stump_typed: Text = "",
  piece_typed: Text = "",
}

pub fn Draft.typed(self, side: Side) -> Str {
  claim result == if side == :stump { @stump_typed } else { @piece_typed }

  match side {
    :stump => @stump_typed
    :piece => @piece_typed
  }
}

pub fn Draft.set_typed(edit self, side: Side, text: Str) {
  claim @typed(side) == text
  claim every other: Side { other == side or @typed(other) == (old self).typed(other) }
  claim @arm == old @arm and @word == old @word and @cut == old @cut

  match side {
    :stump => @stump_typed = text
    :piece => @piece_typed = text
  }
}

// The word that some letters are taken for, and why it can't grow, if it can't. Where they spell a
// plural, `word` is its singular.
pub data Reading { word: Text, fault: Fault? = none, plural: Plural? = none }

// `unfinished` letters don't grow yet, but more letters could mend that.
pub type Verdict = blank | unfinished | refused | ready

// What's been typed for one side. The field names the reading's word, and the canvas has `drawn`.
// They can differ, since an arm has to show the part that it keeps, and the named word may lack it.
// So for the piece ET, BLETS is named, but BLETSET is drawn.
pub data Attempt { reading: Reading, verdict: Verdict, drawn: Text }

// Spaces around the letters, and their case, don't matter.
spec fn letters_in(typed: Str) -> Str { typed.trim().lower_ascii() }

// One side of a cut, with these letters grown on its open end.
spec fn grown(cut: Cut, side: Side, letters: Str) -> Str {
  match side {
    :stump => cut.stump + letters
    :piece => letters + cut.piece
  }
}

// The player types just the new letters. Many will type the whole word, so that's understood too,
// unless it also makes a word as new letters.
spec fn word_spelled(lexicon: Lexicon, cut: Cut, side: Side, typed: Str) -> Str? {
  letters = letters_in(typed)
  if is_regrowth(lexicon, cut, side, grown(cut, side, letters)) { return grown(cut, side, letters) }
  if is_regrowth(lexicon, cut, side, letters) { letters } else { none }
}

// The regrowth that a text is the plural of.
spec fn singular_meant(lexicon: Lexicon, cut: Cut, side: Side, text: Str) -> Str? {
  word = try singular_of(lexicon, text)
  if is_regrowth(lexicon, cut, side, word) { word } else { none }
}

// Letters that spell no regrowth may spell the plural of one, in the same two ways.
spec fn word_meant(lexicon: Lexicon, cut: Cut, side: Side, typed: Str) -> Str? {
  letters = letters_in(typed)
  if word_spelled(lexicon, cut, side, typed) is some(word) { return word }
  if singular_meant(lexicon, cut, side, grown(cut, side, letters)) is some(word) { return word }
  singular_meant(lexicon, cut, side, letters)
}

spec fn has_part(cut: Cut, side: Side, word: Str) -> Bool {
  match side {
    :stump => word.starts_with(cut.stump)
    :piece => word.ends_with(cut.piece)
  }
}

// Letters that have the kept part and more, as they stand or without a plural's ending.
spec fn is_typed_whole(cut: Cut, side: Side, letters: Str) -> Bool {
  any stem: Text {
    (stem == letters or is_made_from(letters, stem))
      and has_part(cut, side, stem)
      and stem.size > cut.part(side).size
  }
}

pub fn attempt(lexicon: Lexicon, cut: Cut, side: Side, typed: Str) -> Attempt {
  spec meant = word_meant(lexicon, cut, side, typed)
  spec begun = letters_in(typed)
  spec as_new = grown(cut, side, begun)
  spec named = result.reading.word
  claim (result.verdict == :ready) == is_regrowth(lexicon, cut, side, result.drawn)
  claim if meant is some(word) {
    result.verdict == :ready and named == word and result.drawn == word
  } else {
    result.verdict != :ready
  }

  claim (result.verdict == :blank) == begun.is_empty()

  // No plural takes letters away from a word that they spell, and nothing unlisted is ready to
  // grow.
  claim if word_spelled(lexicon, cut, side, typed) is some(word) {
    result.verdict == :ready and named == word and result.reading.plural is none
  }

  claim if result.verdict == :ready { lexicon.words.has(named) }

  // The word that's named is one that the letters spell, or its singular.
  claim if result.reading.plural is some(plural) {
    (plural.word == as_new or plural.word == begun)
      and singular_of(lexicon, plural.word) == plural.singular
      and named == plural.singular
  } else {
    named == as_new or named == begun
  }

  // Letters that don't grow get a reason, which is true of that word.
  claim (result.reading.fault is none) == (meant is not none)
  claim if result.reading.fault is some(fault) {
    match fault {
      :part_changed => not has_part(cut, side, named)
      :not_grown => named == cut.part(side)
      :same_word => named == cut.stump + cut.piece
      :unlisted => not lexicon.words.has(named)
    }
  }

  // A whole word is never called unlisted with the kept part added to it.
  claim if result.reading.fault == :unlisted {
    named == if is_typed_whole(cut, side, begun) { begun } else { as_new }
  }

  // Only a plural or a listed word gets a reason that's about the kept part.
  claim if result.verdict == :refused and result.reading.plural is none {
    result.reading.fault is some(:unlisted | :same_word)
      or (result.reading.fault == :part_changed and named == begun and lexicon.words.has(begun))
  }

  // What's drawn is what was typed or its singular, and the picture can always find the kept part
  // in it.
  claim result.drawn == as_new
    or result.drawn == begun
    or result.drawn == result.reading.plural?.singular
  claim has_part(cut, side, result.drawn)
  claim if result.reading.fault == :same_word { result.drawn == cut.stump + cut.piece }

  // Refused letters that have the kept part and more aren't drawn with the part twice.
  spec has_part_and_more = has_part(cut, side, begun) and begun.size > cut.part(side).size
  claim if result.verdict == :refused and result.reading.fault is some(:unlisted | :part_changed) {
    result.drawn == if has_part_and_more { begun } else { as_new }
  }

  // A player who is on the way to a word or its plural isn't told that it's wrong, and no other is
  // left hoping.
  spec is_on_way = any word: Text {
    (is_regrowth(lexicon, cut, side, word) or singular_meant(lexicon, cut, side, word) is not none)
      and (word.starts_with(begun) or word.starts_with(as_new))
  }

  claim if result.verdict == :unfinished { is_on_way }
  claim if result.verdict == :refused { result.reading.fault == :same_word or not is_on_way }

  letters = typed.trim().lower_ascii()
  joined = cut.joined(side, letters)
  reading = reading_of(lexicon, cut, side, letters)

  // Where the named word may lack the kept part, or may yet change, the arm shows the letters. On
  // the way to a word they're shown as new ones, so PLANKTO is drawn after PLAN until it's
  // finished.
  spelled = if cut.is_outgrown_by(side, letters) { letters } else { joined }
  (verdict, drawn): (Verdict, Text) = match reading.fault {
    none => (:ready, reading.word)
    _ if letters.is_empty() => (:blank, joined)
    some(:same_word) => (:refused, reading.word)
    _ if nears_regrowth(lexicon, cut, side, letters) => (:unfinished, joined)
    _ if nears_plural(lexicon, cut, side, letters) => (:unfinished, spelled)
    some(:not_grown) => (:refused, reading.word)
    some(:part_changed | :unlisted) => (:refused, spelled)
  }

  prove every other: Text {
    verdict != :refused
      or reading.fault == :same_word
      or singular_meant(lexicon, cut, side, other) is none
      or not (other.starts_with(begun) or other.starts_with(as_new))
  } by {
    beginnings_of_a_plural(lexicon, other, begun)
    beginnings_of_a_plural(lexicon, other, as_new)
  }

  Attempt { reading, verdict, drawn }
}

// What letters grow, or why they don't. They can be read in four ways, and the first that grows is
// taken. If none does, the refusal is about the one that the player most likely meant.
fn reading_of(lexicon: Lexicon, cut: Cut, side: Side, letters: Str) -> Reading {
  joined = cut.joined(side, letters)
  new_word = Reading { word: joined, fault: lexicon.fault(cut, side, joined) }
  if new_word.fault is none or letters.is_empty() { return new_word }

  whole_word = Reading { word: letters, fault: lexicon.fault(cut, side, letters) }
  if whole_word.fault is none { return whole_word }

  new_plural = plural_reading(lexicon, cut, side, joined)
  if new_plural is some(reading) and reading.fault is none { return reading }

  whole_plural = plural_reading(lexicon, cut, side, letters)
  if whole_plural is some(reading) and reading.fault is none { return reading }

  if new_word.fault == :same_word { return new_word }
  if whole_word.fault == :same_word { return whole_word }
  new_plural else match look_of(cut, side, letters) {
    :new_letters => new_word
    :plural_of_part => whole_plural else new_word
    // A listed word is no plural, so SHORTS is refused for not ending in the piece T.
    :whole_word if lexicon.words.has(letters) => whole_word
    :whole_word => whole_plural else Reading { word: letters, fault: :unlisted }
  }
}

// Returns none unless the word is a plural.
fn plural_reading(lexicon: Lexicon, cut: Cut, side: Side, word: Str) -> Reading? {
  plural = try as_plural(lexicon, word)
  Reading { word: plural.singular, fault: lexicon.fault(cut, side, plural.singular), plural }
}

// What letters look like, whether or not they're listed. For the piece ET, BLET and BLETS are whole
// words, ETS is a plural of the part, and BL is new letters.
type Look = whole_word | plural_of_part | new_letters

fn look_of(cut: Cut, side: Side, letters: Str) -> Look {
  claim (result == :whole_word) == is_typed_whole(cut, side, letters)

  singulars = stems(letters)
  if cut.is_outgrown_by(side, letters) or singulars.any(stem => cut.is_outgrown_by(side, stem)) {
    return :whole_word
  }

  if singulars.has(cut.part(side)) { :plural_of_part } else { :new_letters }
}

// Whether letters begin a word that would grow, as new letters or whole.
fn nears_regrowth(lexicon: Lexicon, cut: Cut, side: Side, letters: Str) -> Bool {
  joined = cut.joined(side, letters)
  lexicon.regrowths(cut, side).any(word => word.starts_with(letters) or word.starts_with(joined))
}

// Whether they stop partway through the ending of a plural that would grow, as TANSI does.
fn nears_plural(lexicon: Lexicon, cut: Cut, side: Side, letters: Str) -> Bool {
  [cut.joined(side, letters), letters].any(begun => {
    ["s", "es"].any(rest => {
      plural_reading(lexicon, cut, side, begun + rest) is some(reading) and reading.fault is none
    })
  })
}

// The letters that a regrowth adds to its part of the cut.
pub fn new_letters(cut: Cut, side: Side, word: Str) -> Str {
  claim grown(cut, side, result) == word

  letters = if side == :stump { word.strip_prefix(cut.stump) } else { word.strip_suffix(cut.piece) }
  letters else panic("{word} didn't grow from this cut")
}

pub fn Draft.attempt_for(self, side: Side, lexicon: Lexicon) -> Attempt? {
  attempt(lexicon, try @cut, side, @typed(side))
}

// The move that this makes, once both words are ready.
pub fn Draft.finished(self, lexicon: Lexicon) -> Snip? {
  claim (result is not none)
    == (@cut is some(cut)
      and every side: Side { word_meant(lexicon, cut, side, @typed(side)) is not none })
  claim if result is some(snip) {
    @cut is some(cut)
      and snip.arm == @arm
      and snip.at == cut.stump.size
      and word_meant(lexicon, cut, :stump, @stump_typed) == snip.stump_word
      and word_meant(lexicon, cut, :piece, @piece_typed) == snip.piece_word
  }

  (stump, piece) = (try @attempt_for(:stump, lexicon), try @attempt_for(:piece, lexicon))
  if stump.verdict != :ready or piece.verdict != :ready { return none }
  (stump_word, piece_word) = (stump.reading.word, piece.reading.word)
  Snip { arm: @arm, at: (try @cut).stump.size, stump_word, piece_word }
}

// Whether a draft is about this pool as it is now, and any cut that it has can be made.
pub fn Draft.fits(self, pool: Pool, lexicon: Lexicon) -> Bool {
  pool.word(@arm) == @word
    and if @cut is some(cut) {
      lexicon.offer(@word, cut.stump.size) == cut and pool.free_berth() is not none
    } else {
      true
    }
}

// Once both fields say that they're ready, the rules don't refuse the snip.
pub proof fn finished_snips_are_allowed(draft: Draft, pool: Pool, lexicon: Lexicon) {
  claim if draft.fits(pool, lexicon) and draft.finished(lexicon) is some(snip) {
    is_allowed(:snip(snip), pool, lexicon)
  }
}

// Peek and Spell it fill a field with a word's new letters, which are taken for that word.
pub proof fn every_regrowth_can_be_typed(lexicon: Lexicon, cut: Cut, side: Side, word: Str) {
  require is_regrowth(lexicon, cut, side, word), every letter in word.bytes { letter is 'a'..='z' }
  claim if attempt(lexicon, cut, side, new_letters(cut, side, word)) returns tried {
    tried.verdict == :ready and tried.reading.word == word
  }
}

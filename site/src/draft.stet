// A snip that the player is still working on. Nothing happens to the pool until it's finished.
import ./growth { Cut, Fault, Lexicon, Side, is_regrowth }
import ./plural { Plural, as_plural, beginnings_of_a_plural, is_made_from, singular_of, stems }
import ./pool { Arm, Pool, Snip, is_allowed }

pub data Draft {
  arm: Arm,
  word: Text,
  // This is none until the player has chosen where to cut.
  cut: Cut? = none,
  stump_typed: Text = "",
  piece_typed: Text = "",
}

pub fn Draft.typed(self, side: Side) -> Str {
  claim result == if side == :stump { @stump_typed } else { @piece_typed }

  match side {
    :stump => @stump_typed
    :piece => @piece_typed
  }
}

pub fn Draft.set_typed(edit self, side: Side, text: Str) {
  claim @typed(side) == text
  claim every other: Side { other == side or @typed(other) == (old self).typed(other) }
  claim @arm == old @arm and @word == old @word and @cut == old @cut

  match side {
    :stump => @stump_typed = text
    :piece => @piece_typed = text
  }
}

// `unfinished` letters aren't a word yet, but more letters could make them one.
pub type Verdict = blank | unfinished | refused(Fault) | ready

// What's been typed for one side, as a whole word. If that's a plural, `word` is its singular,
// unless that lacks the kept part or the letters are unfinished.
pub data Attempt { word: Text, verdict: Verdict, plural: Plural? = none }

// Spaces around the letters, and their case, don't matter.
spec fn letters_in(typed: Str) -> Str { typed.trim().lower_ascii() }

// One side of a cut, with these letters grown on its open end.
spec fn grown(cut: Cut, side: Side, letters: Str) -> Str {
  match side {
    :stump => cut.stump + letters
    :piece => letters + cut.piece
  }
}

// The player types just the new letters. Many will type the whole word, so that's understood too,
// unless it also makes a word as new letters.
spec fn word_spelled(lexicon: Lexicon, cut: Cut, side: Side, typed: Str) -> Str? {
  letters = letters_in(typed)
  if is_regrowth(lexicon, cut, side, grown(cut, side, letters)) { return grown(cut, side, letters) }
  if is_regrowth(lexicon, cut, side, letters) { letters } else { none }
}

// The regrowth that a text is the plural of.
spec fn singular_meant(lexicon: Lexicon, cut: Cut, side: Side, text: Str) -> Str? {
  word = try singular_of(lexicon, text)
  if is_regrowth(lexicon, cut, side, word) { word } else { none }
}

// Letters that spell no regrowth may spell the plural of one, in the same two ways.
spec fn word_meant(lexicon: Lexicon, cut: Cut, side: Side, typed: Str) -> Str? {
  letters = letters_in(typed)
  if word_spelled(lexicon, cut, side, typed) is some(word) { return word }
  if singular_meant(lexicon, cut, side, grown(cut, side, letters)) is some(word) { return word }
  singular_meant(lexicon, cut, side, letters)
}

spec fn has_part(cut: Cut, side: Side, word: Str) -> Bool {
  match side {
    :stump => word.starts_with(cut.stump)
    :piece => word.ends_with(cut.piece)
  }
}

pub fn attempt(lexicon: Lexicon, cut: Cut, side: Side, typed: Str) -> Attempt {
  spec meant = word_meant(lexicon, cut, side, typed)
  spec begun = letters_in(typed)
  claim (result.verdict == :ready) == is_regrowth(lexicon, cut, side, result.word)
  claim if meant is some(word) {
    result.verdict == :ready and result.word == word
  } else {
    result.verdict != :ready
  }

  claim (result.verdict == :blank) == begun.is_empty()

  // No plural takes letters away from a word that they spell, and nothing unlisted is ready to
  // grow.
  claim if word_spelled(lexicon, cut, side, typed) is some(word) {
    result.verdict == :ready and result.word == word and result.plural is none
  }

  claim if result.verdict == :ready { lexicon.words.has(result.word) }

  // What's shown is what was typed or its singular, and the picture can always find the kept part
  // in it.
  claim result.word == grown(cut, side, begun)
    or result.word == begun
    or result.word == result.plural?.singular
  claim if result.plural is some(plural) {
    (plural.word == grown(cut, side, begun) or plural.word == begun)
      and singular_of(lexicon, plural.word) == plural.singular
      and if result.verdict == :ready { result.word == plural.singular }
  }

  claim has_part(cut, side, result.word)

  // Letters that have the kept part and more are refused as that word, and not with the part twice.
  spec is_whole = has_part(cut, side, begun) and begun.size > cut.part(side).size
  claim if result.verdict == :refused(:unlisted) {
    result.word == if is_whole { begun } else { grown(cut, side, begun) }
  }

  // A player who is on the way to a word or its plural isn't told that it's wrong, and no other is
  // left hoping.
  spec is_on_way = any word: Text {
    (is_regrowth(lexicon, cut, side, word) or singular_meant(lexicon, cut, side, word) is not none)
      and (word.starts_with(begun) or word.starts_with(grown(cut, side, begun)))
  }

  claim if result.verdict == :unfinished { is_on_way }
  claim if result.verdict is :refused(fault) {
    if fault == :same_word {
      result.word == cut.stump + cut.piece
    } else {
      (fault == :unlisted) == (result.plural is none) and not is_on_way
    }
  }

  letters = typed.trim().lower_ascii()
  joined = if side == :stump { cut.stump + letters } else { letters + cut.piece }
  fault = lexicon.fault(cut, side, joined) else return Attempt { word: joined, verdict: :ready }
  if letters.is_empty() { return Attempt { word: joined, verdict: :blank } }
  whole_fault = lexicon.fault(cut, side, letters)
    else return Attempt { word: letters, verdict: :ready }
  if growing_plural(lexicon, cut, side, joined) is some(ready) { return ready }
  if growing_plural(lexicon, cut, side, letters) is some(ready) { return ready }
  if letters == cut.word() or fault == :same_word {
    return Attempt { word: cut.word(), verdict: :refused(:same_word) }
  }

  // Nothing grows, so what's left is to say why. Letters that have the kept part, before or after
  // they lose a plural's ending, were meant as a whole word.
  is_whole_word = whole_fault == :unlisted
  is_whole_plural = is_whole_word or stems(letters).any(stem => cut.is_kept_by(side, stem))
  whole_plural = if is_whole_plural { as_plural(lexicon, letters) } else { none }
  plural = if as_plural(lexicon, joined) is some(found) { found } else { whole_plural }
  if plural?.singular == cut.word() {
    return Attempt { word: cut.word(), verdict: :refused(:same_word), plural }
  }

  could_go_on =
    lexicon.regrowths(cut, side).any(word => word.starts_with(letters) or word.starts_with(joined))
  if could_go_on {
    return Attempt { word: joined, verdict: :unfinished, plural }
  }

  word = if is_whole_word { letters } else { joined }
  if nears_plural(lexicon, cut, side, joined) or nears_plural(lexicon, cut, side, letters) {
    return Attempt { word, verdict: :unfinished, plural }
  }

  prove every other: Text {
    singular_meant(lexicon, cut, side, other) is none
      or not (other.starts_with(letters) or other.starts_with(joined))
  } by {
    beginnings_of_a_plural(lexicon, other, letters)
    beginnings_of_a_plural(lexicon, other, joined)
  }

  singular = plural?.singular else return Attempt { word, verdict: :refused(:unlisted) }
  if cut.is_kept_by(side, singular) {
    Attempt { word: singular, verdict: :refused(:not_grown), plural }
  } else {
    Attempt { word, verdict: :refused(:part_changed), plural }
  }
}

// Returns none unless the word is a plural, and its singular may be grown.
fn growing_plural(lexicon: Lexicon, cut: Cut, side: Side, word: Str) -> Attempt? {
  plural = try as_plural(lexicon, word)
  if lexicon.fault(cut, side, plural.singular) is not none { return none }
  Attempt { word: plural.singular, verdict: :ready, plural }
}

// Whether letters stop partway through the ending of a plural that would grow, as TANSI does.
fn nears_plural(lexicon: Lexicon, cut: Cut, side: Side, letters: Str) -> Bool {
  ["s", "es"].any(rest => growing_plural(lexicon, cut, side, letters + rest) is not none)
}

// Why letters don't grow, and the word that this is said of.
pub data Objection { word: Text, fault: Fault }

// Letters that have the kept part and more, as they stand or without a plural's ending.
spec fn is_typed_whole(cut: Cut, side: Side, letters: Str) -> Bool {
  any stem: Text {
    (stem == letters or is_made_from(letters, stem))
      and has_part(cut, side, stem)
      and stem.size > cut.part(side).size
  }
}

pub fn objection(lexicon: Lexicon, cut: Cut, side: Side, typed: Str) -> Objection? {
  spec begun = letters_in(typed)
  spec as_new = grown(cut, side, begun)
  claim (result is none) == (word_meant(lexicon, cut, side, typed) is not none)

  // The word is one that the letters spell, or its singular, and the reason is true of it.
  claim if result is some(Objection { word, .. }) {
    word == begun
      or word == as_new
      or singular_of(lexicon, begun) == word
      or singular_of(lexicon, as_new) == word
  }

  claim if result is some(Objection { word, fault }) {
    match fault {
      :part_changed => not has_part(cut, side, word)
      :not_grown => word == cut.part(side)
      :same_word => word == cut.stump + cut.piece
      :unlisted => not lexicon.words.has(word)
    }
  }

  // A whole word is never called unlisted with the kept part added to it.
  claim if result is some(Objection { word, fault: :unlisted }) {
    word == if is_typed_whole(cut, side, begun) { begun } else { as_new }
  }

  tried = attempt(lexicon, cut, side, typed)
  word = tried.plural?.singular else tried.word
  fault = try lexicon.fault(cut, side, word)
  letters = typed.trim().lower_ascii()
  is_whole =
    cut.is_outgrown_by(side, letters) or stems(letters).any(stem => cut.is_outgrown_by(side, stem))
  prove is_whole == is_typed_whole(cut, side, letters)
  if fault != :unlisted or not is_whole { return Objection { word, fault } }

  // A listed word is no plural, so SHORTS doesn't end in T.
  Objection {
    word: letters,
    fault: if lexicon.words.has(letters) { :part_changed } else { :unlisted },
  }
}

// The letters that a regrowth adds to its part of the cut.
pub fn new_letters(cut: Cut, side: Side, word: Str) -> Str {
  claim grown(cut, side, result) == word

  letters = if side == :stump { word.strip_prefix(cut.stump) } else { word.strip_suffix(cut.piece) }
  letters else panic("{word} didn't grow from this cut")
}

pub fn Draft.attempt_for(self, side: Side, lexicon: Lexicon) -> Attempt? {
  attempt(lexicon, try @cut, side, @typed(side))
}

// The move that this makes, once both words are ready.
pub fn Draft.finished(self, lexicon: Lexicon) -> Snip? {
  claim (result is not none)
    == (@cut is some(cut)
      and every side: Side { word_meant(lexicon, cut, side, @typed(side)) is not none })
  claim if result is some(snip) {
    @cut is some(cut)
      and snip.arm == @arm
      and snip.at == cut.stump.size
      and word_meant(lexicon, cut, :stump, @stump_typed) == snip.stump_word
      and word_meant(lexicon, cut, :piece, @piece_typed) == snip.piece_word
  }

  (stump, piece) = (try @attempt_for(:stump, lexicon), try @attempt_for(:piece, lexicon))
  if stump.verdict != :ready or piece.verdict != :ready { return none }
  Snip { arm: @arm, at: (try @cut).stump.size, stump_word: stump.word, piece_word: piece.word }
}

// Whether a draft is about this pool as it is now, and any cut that it has can be made.
pub fn Draft.fits(self, pool: Pool, lexicon: Lexicon) -> Bool {
  pool.word(@arm) == @word
    and if @cut is some(cut) {
      lexicon.offer(@word, cut.stump.size) == cut and pool.free_berth() is not none
    } else {
      true
    }
}

// Once both fields say that they're ready, the rules don't refuse the snip.
pub proof fn finished_snips_are_allowed(draft: Draft, pool: Pool, lexicon: Lexicon) {
  claim if draft.fits(pool, lexicon) and draft.finished(lexicon) is some(snip) {
    is_allowed(:snip(snip), pool, lexicon)
  }
}

// Peek and Spell it fill a field with a word's new letters, which are taken for that word.
pub proof fn every_regrowth_can_be_typed(lexicon: Lexicon, cut: Cut, side: Side, word: Str) {
  require is_regrowth(lexicon, cut, side, word), every letter in word.bytes { letter is 'a'..='z' }
  claim if attempt(lexicon, cut, side, new_letters(cut, side, word)) returns tried {
    tried.verdict == :ready and tried.word == word
  }
}

// A snip that the player is still working on. Nothing happens to the pool until it's finished.
import ./growth { Cut, Fault, Lexicon, Side }
import ./pool { Arm, Snip }

pub data Draft {
  arm: Arm,
  word: Text,
  // This is none until the player has chosen where to cut.
  cut: Cut? = none,
  stump_typed: Text = "",
  piece_typed: Text = "",
}

pub fn Draft.typed(self, side: Side) -> Str {
  match side {
    :stump => @stump_typed
    :piece => @piece_typed
  }
}

pub fn Draft.set_typed(edit self, side: Side, text: Str) {
  match side {
    :stump => @stump_typed = text
    :piece => @piece_typed = text
  }
}

// `unfinished` letters aren't a word yet, but more letters could make them one.
pub type Verdict = blank | unfinished | refused(Fault) | ready

// What's been typed for one side, as a whole word.
pub data Attempt { word: Text, verdict: Verdict }

// The player types just the new letters. Many will type the whole word, so that's understood too.
pub fn attempt(lexicon: Lexicon, cut: Cut, side: Side, typed: Str) -> Attempt {
  claim (result.verdict == :ready) == growth.is_regrowth(lexicon, cut, side, result.word)

  letters = typed.trim().lower_ascii()
  joined = if side == :stump { cut.stump + letters } else { letters + cut.piece }
  fault = lexicon.fault(cut, side, joined) else return Attempt { word: joined, verdict: :ready }
  if letters.is_empty() { return Attempt { word: joined, verdict: :blank } }
  if lexicon.fault(cut, side, letters) is none { return Attempt { word: letters, verdict: :ready } }
  if letters == cut.word() {
    return Attempt { word: letters, verdict: :refused(:same_word) }
  }

  could_go_on = fault == :unlisted
    and lexicon.regrowths(cut, side)
      .any(word => word.starts_with(letters) or word.starts_with(joined))
  Attempt { word: joined, verdict: if could_go_on { :unfinished } else { :refused(fault) } }
}

// The letters that a regrowth adds to its part of the cut.
pub fn new_letters(cut: Cut, side: Side, word: Str) -> Str {
  letters = if side == :stump { word.strip_prefix(cut.stump) } else { word.strip_suffix(cut.piece) }
  letters else panic("{word} didn't grow from this cut")
}

pub fn Draft.attempt_for(self, side: Side, lexicon: Lexicon) -> Attempt? {
  attempt(lexicon, try @cut, side, @typed(side))
}

// The move that this makes, once both words are ready.
pub fn Draft.finished(self, lexicon: Lexicon) -> Snip? {
  (stump, piece) = (try @attempt_for(:stump, lexicon), try @attempt_for(:piece, lexicon))
  if stump.verdict != :ready or piece.verdict != :ready { return none }
  Snip { arm: @arm, at: (try @cut).stump.size, stump_word: stump.word, piece_word: piece.word }
}

// Finds a cut of an arm, and two words for it to give. Both of a day's pools are made of these, so
// a change to which one is found redraws the days.
import ./growth { Cut, split }

// A cut, with the two words that it's to give.
pub data Sprout { cut: Cut, stump_word: Text, piece_word: Text }

// Both of a sprout's words keep their part of the cut and add to it, and they aren't twins.
pub spec fn is_sound(sprout: Sprout) -> Bool {
  Sprout { cut, stump_word, piece_word } = sprout
  0 < cut.stump.size < stump_word.size
    and stump_word.starts_with(cut.stump)
    and 0 < cut.piece.size < piece_word.size
    and piece_word.ends_with(cut.piece)
    and stump_word != piece_word
}

// Each part keeps at least two letters, since a single one gives the player too little to go on.
pub fn sprout_from(parent: Str, stump_words: [Text], piece_words: [Text]) -> Sprout? {
  claim if result is some(sprout) {
    is_sound(sprout)
      and sprout.cut.stump + sprout.cut.piece == parent
      and stump_words.has(sprout.stump_word)
      and piece_words.has(sprout.piece_word)
  }

  for at in 2..parent.size - 1 {
    cut = try split(parent, at)
    stump_word =
      stump_words.first_where(word => word.size > at and word.starts_with(cut.stump)) else continue
    piece_word = piece_words.first_where(word => {
      word.size > cut.piece.size and word.ends_with(cut.piece) and word != stump_word
    }) else continue

    return Sprout { cut, stump_word, piece_word }
  }

  none
}

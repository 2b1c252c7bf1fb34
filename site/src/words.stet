// The built-in word list.
import ./growth { Lexicon }

pub const longest_word = 8

const all_words: Str = embed "words/all.txt"

pub fn load_lexicon() -> Lexicon { lexicon_of(all_words) }

// The words of a text, which are separated by spaces or line breaks.
pub fn lexicon_of(text: Str) -> Lexicon {
  var words = Set<Text>()
  for word in text.words() { words.add(word) }

  Lexicon { words }
}

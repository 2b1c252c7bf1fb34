// The built-in word list.
import ./growth { Lexicon }

pub const longest_word = 8

const all_words: Str = embed "words/all.txt"

pub fn load_lexicon() -> Lexicon { lexicon_of(all_words) }

pub fn lexicon_of(text: Str) -> Lexicon { Lexicon { words: word_set(text) } }

// The words of a text, which are separated by spaces or line breaks.
pub fn word_set(text: Str) -> Set<Text> {
  var words = Set<Text>()
  for word in text.words() { words.add(word) }

  words
}

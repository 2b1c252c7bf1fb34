// Which listed word a plural stands for.
import ./growth { Lexicon }

pub data Plural { word: Text, singular: Text }

// The three ways to make a plural, in the order that they're tried.
type Way = add_s | add_es | y_to_ies

spec fn makes(way: Way, singular: Str, word: Str) -> Bool {
  match way {
    :add_s => word == singular + "s"
    :add_es => word == singular + "es"
      and any ending in ["s", "x", "z", "ch", "sh", "o"] { singular.ends_with(ending) }
    :y_to_ies => singular.strip_suffix("y") is some(stem) and word == stem + "ies"
  }
}

pub spec fn is_made_from(word: Str, stem: Str) -> Bool {
  any way: Way { makes(way, stem, word) }
}

// Whether an unlisted word is made from this listed one, and from none in an earlier way.
spec fn is_plural_of(lexicon: Lexicon, word: Str, singular: Str) -> Bool {
  not lexicon.words.has(word) and lexicon.words.has(singular) and any way: Way {
    makes(way, singular, word) and every earlier: Way {
      Int(earlier) >= Int(way) or every other in lexicon.words { not makes(earlier, other, word) }
    }
  }
}

pub spec fn singular_of(lexicon: Lexicon, word: Str) -> Text? {
  lexicon.words.keys().first_where(singular => is_plural_of(lexicon, word, singular))
}

// Letters that begin a plural begin its singular too, unless all that they lack is S or ES.
pub proof fn beginnings_of_a_plural(lexicon: Lexicon, word: Str, begun: Str) {
  claim if singular_of(lexicon, word) is some(singular) and word.starts_with(begun) {
    singular.starts_with(begun) or word == begun or word == begun + "s" or word == begun + "es"
  }
}

// Returns none unless the word is a plural.
pub fn as_plural(lexicon: Lexicon, word: Str) -> Plural? {
  claim result?.singular == singular_of(lexicon, word)
  claim if result is some(plural) { plural.word == word }

  if lexicon.words.has(word) { return none }
  Plural { word, singular: try stems(word).first_where(stem => lexicon.words.has(stem)) }
}

// What each way would have made this word from, listed or not.
pub fn stems(word: Str) -> List<Text> {
  claim every stem: Text { result.has(stem) == is_made_from(word, stem) }

  var found = List<Text>()
  if word.strip_suffix("s") is some(stem) { found.push(stem) }
  if word.strip_suffix("es") is some(stem)
      and ["s", "x", "z", "ch", "sh", "o"].any(ending => stem.ends_with(ending)) {
    found.push(stem)
  }

  if word.strip_suffix("ies") is some(stem) { found.push(stem + "y") }
  found
}

// Each day's first pool, where every arm has a cut that gives two wanted words. It's the same for
// everyone.
import random
import time { Date }
import ./growth { Cut, split }
import ./levels { Level }
import ./subjects { Subject }
import ./tide { Depth, Tide }
import ./words

// A snip gives at most two new words, so five can't be had in fewer than three.
const arm_count = 3

// A shorter word leaves too few cuts to choose from.
pub const shortest_arm = 5

// The subjects and their words, as they were when the days were drawn. Any change to this file can
// change a day's pool, so words are mended in words/ instead.
const stock_text: Str = embed "daily_stock.txt"

pub data Stock { subject: Subject, words: Set<Text> }

// A cut, with the two words that it's to give.
pub data Sprout { cut: Cut, stump_word: Text, piece_word: Text }

pub fn level_on(date: Date) -> Level {
  // The word list and the subjects can be mended, so a day's pool mustn't depend on them.
  claim never uses words.load_lexicon
  claim never uses Subject.words

  stocks = load_stocks()
  Level {
    id: Tide { date, depth: :ordinary }.id(),
    title: "The tide of {date}",
    subject: stock_on(date, stocks).subject,
    animals: [sprouts_on(date, stocks).map(sprout => sprout.cut.word()).join(" ")],
    par: Depth.ordinary.par,
    tip: "The tide brings a new starfish every day. Each of its arms has a cut that gives two wanted words.",
  }
}

pub fn subject_on(date: Date) -> Subject { stock_on(date, load_stocks()).subject }

pub fn load_stocks() -> List<Stock> {
  stock_text.split_text("\n\n").map(paragraph => {
    (name, some(list)) = paragraph.cut(':') else panic("a stock has no subject")
    subject = Subject.from_name(name) else panic("{name} isn't a subject")
    Stock { subject, words: words.lexicon_of(list).words }
  })
}

pub fn words_in(stocks: [Stock]) -> Set<Text> {
  var found = Set<Text>()
  for stock in stocks { found.add_all(stock.words) }

  found
}

pub fn stock_on(date: Date, stocks: [Stock]) -> read Stock {
  stocks[date.day_number().floor_mod(stocks.size)]
}

// Both of a sprout's words keep their part of the cut and add to it, and they aren't twins.
spec fn is_sound(sprout: Sprout) -> Bool {
  Sprout { cut, stump_word, piece_word } = sprout
  0 < cut.stump.size < stump_word.size
    and stump_word.starts_with(cut.stump)
    and 0 < cut.piece.size < piece_word.size
    and piece_word.ends_with(cut.piece)
    and stump_word != piece_word
}

spec fn has_word(sprout: Sprout, word: Str) -> Bool {
  word == sprout.stump_word or word == sprout.piece_word
}

// Unwanted arms, each with a cut that gives two wanted words which no other arm gives.
spec fn is_brood(sprouts: [Sprout], wanted: Set<Text>) -> Bool {
  every index, sprout in sprouts {
    is_sound(sprout)
      and not wanted.has(sprout.cut.stump + sprout.cut.piece)
      and wanted.has(sprout.stump_word)
      and wanted.has(sprout.piece_word)
      and every earlier in 0..index {
        not has_word(sprouts[earlier], sprout.stump_word)
          and not has_word(sprouts[earlier], sprout.piece_word)
      }
  }
}

// The arms come from the other subjects, whose words are things that a player can picture.
fn sprouts_on(date: Date, stocks: [Stock]) -> List<Sprout> {
  claim result.size == 3 and is_brood(result, stock_on(date, stocks).words)

  var rng = random.new(date.day_number())
  wanted = stock_on(date, stocks).words
  var parents = List<Text>(), unused = List<Text>()
  for word in words_in(stocks) {
    if wanted.has(word) {
      unused.push(word)
    } else if word.size >= shortest_arm {
      parents.push(word)
    }
  }

  rng.shuffle(edit parents)
  prove every parent in parents { not wanted.has(parent) }
  var sprouts = List<Sprout>()
  for parent in parents {
    invariant sprouts.size < 3 and is_brood(sprouts, wanted)
    invariant every word in unused {
      wanted.has(word) and every used in sprouts { not has_word(used, word) }
    }

    sprout = sprout_from(parent, unused, unused) else continue
    unused.retain(word => word != sprout.stump_word and word != sprout.piece_word)
    sprouts.push(sprout)
    if sprouts.size == arm_count { return sprouts }
  }

  panic("a subject has too few words that can be grown in pairs")
}

// Each part keeps at least two letters, since a single one gives the player too little to go on.
pub fn sprout_from(parent: Str, stump_words: [Text], piece_words: [Text]) -> Sprout? {
  claim if result is some(sprout) {
    is_sound(sprout)
      and sprout.cut.stump + sprout.cut.piece == parent
      and stump_words.has(sprout.stump_word)
      and piece_words.has(sprout.piece_word)
  }

  for at in 2..parent.size - 1 {
    cut = try split(parent, at)
    stump_word =
      stump_words.first_where(word => word.size > at and word.starts_with(cut.stump)) else continue
    piece_word = piece_words.first_where(word => {
      word.size > cut.piece.size and word.ends_with(cut.piece) and word != stump_word
    }) else continue

    return Sprout { cut, stump_word, piece_word }
  }

  none
}

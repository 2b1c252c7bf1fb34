// Each day's first pool, where every arm has a cut that gives two wanted words. It's the same for
// everyone.
import random
import time { Date }
import ./daily_stock { Stock, load_stocks, shortest_arm, stock_on, words_in }
import ./levels { Level }
import ./sprout { Sprout, is_sound, sprout_from }
import ./subjects { Subject }
import ./tide { Depth, Tide }
import ./words

// A snip gives at most two new words, so five can't be had in fewer than three.
const arm_count = 3

pub fn level_on(date: Date) -> Level {
  // The word list and the subjects can be mended, so a day's pool mustn't depend on them.
  claim never uses words.load_lexicon
  claim never uses Subject.words

  stocks = load_stocks()
  Level {
    id: Tide { date, depth: :ordinary }.id(),
    title: "The tide of {date}",
    subject: stock_on(date, stocks).subject,
    animals: [sprouts_on(date, stocks).map(sprout => sprout.cut.word()).join(" ")],
    par: Depth.ordinary.par,
    tip: "The tide brings a new starfish every day. Each of its arms has a cut that gives two wanted words.",
  }
}

spec fn has_word(sprout: Sprout, word: Str) -> Bool {
  word == sprout.stump_word or word == sprout.piece_word
}

// Unwanted arms, each with a cut that gives two wanted words which no other arm gives.
spec fn is_brood(sprouts: [Sprout], wanted: Set<Text>) -> Bool {
  every index, sprout in sprouts {
    is_sound(sprout)
      and not wanted.has(sprout.cut.stump + sprout.cut.piece)
      and wanted.has(sprout.stump_word)
      and wanted.has(sprout.piece_word)
      and every earlier in 0..index {
        not has_word(sprouts[earlier], sprout.stump_word)
          and not has_word(sprouts[earlier], sprout.piece_word)
      }
  }
}

// The arms come from the other subjects, whose words are things that a player can picture.
fn sprouts_on(date: Date, stocks: [Stock]) -> List<Sprout> {
  claim result.size == 3 and is_brood(result, stock_on(date, stocks).words)

  var rng = random.new(date.day_number())
  wanted = stock_on(date, stocks).words
  var parents = List<Text>(), unused = List<Text>()
  for word in words_in(stocks) {
    if wanted.has(word) {
      unused.push(word)
    } else if word.size >= shortest_arm {
      parents.push(word)
    }
  }

  rng.shuffle(edit parents)
  prove every parent in parents { not wanted.has(parent) }
  var sprouts = List<Sprout>()
  for parent in parents {
    invariant sprouts.size < 3 and is_brood(sprouts, wanted)
    invariant every word in unused {
      wanted.has(word) and every used in sprouts { not has_word(used, word) }
    }

    sprout = sprout_from(parent, unused, unused) else continue
    unused.retain(word => word != sprout.stump_word and word != sprout.piece_word)
    sprouts.push(sprout)
    if sprouts.size == arm_count { return sprouts }
  }

  panic("a subject has too few words that can be grown in pairs")
}

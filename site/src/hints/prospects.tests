import random
import ../words { lexicon_of, word_set }

fn cuts_of(word: Str, list: Str, wanted: Str) -> List<Int> {
  Prospects(lexicon_of(list), word_set(wanted)).cuts(word).map(cut => cut.stump.size)
}

test "the search tries the cuts that the game offers" {
  expect cuts_of("planet", "planet plank comet magnet", "comet") == [3, 4]
  expect cuts_of("planet", "planet plank", "plank") == []
}

test "the search tries the game's cuts for an arm that isn't in the list" {
  expect cuts_of("planet", "plank comet", "comet") == [4]
}

test "a wanted word that isn't in the list completes nothing" {
  expect cuts_of("planet", "planet plank", "comet") == []
}

// Every word that an arm could come to be, by the game's own rules.
fn futures_of(arm: Str, lexicon: Lexicon) -> List<Text> {
  var found: List<Text> = [arm], done = 0
  while done < found.size {
    word = copy found[done]
    for at in 1..word.size {
      cut = lexicon.offer(word, at) else continue
      found.append(lexicon.regrowths(cut, :stump).filter(grown => not found.has(grown)))
    }

    done += 1
  }

  found
}

test "the search gives up on an arm exactly when no run of snips can make it wanted" (seed: u16) {
  var rng = random.new(Int(seed))
  words = List.filled_by(14, _ => {
    List.filled_by(2 + rng.below(3), _ => ["a", "b", "c", "d"][rng.below(4)]).join("")
  })

  (lexicon, wanted) = (lexicon_of(words.join(" ")), word_set(words[..3].join(" ")))
  prospects = Prospects(lexicon, wanted)
  for word in words {
    is_given_up = prospects.snips_needed(Starfish.comet(word)) == hopeless
    expect is_given_up != futures_of(word, lexicon).any(future => wanted.has(future))
  }
}

import ../words { lexicon_of }

fn cuts_of(word: Str, list: Str, wanted: Str) -> List<Int> {
  Prospects(lexicon_of(list), lexicon_of(wanted).words).cuts(word).map(cut => cut.stump.size)
}

test "the search tries the cuts that the game offers" {
  expect cuts_of("planet", "planet plank comet magnet", "comet") == [3, 4]
  expect cuts_of("planet", "planet plank", "plank") == []
}

test "so it does for an arm that isn't in the list" {
  expect cuts_of("planet", "plank comet", "comet") == [4]
}

test "a wanted word that isn't in the list completes nothing" {
  expect cuts_of("planet", "planet plank", "comet") == []
}

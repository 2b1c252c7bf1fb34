test "the list has each word once, in order, with three to eight lowercase letters" {
  words = all_words.words().list()
  expect words.size == load_lexicon().words.size > 13_000
  expect words == words.sorted()
  for word in words {
    expect 3 <= word.size <= longest_word and word.bytes.all(letter => letter is 'a'..='z')
  }
}

test "the brief's example works with the real list" {
  lexicon = load_lexicon()
  cut = lexicon.offer("planet", 4) else panic("PLANET can't be cut after PLAN")
  expect lexicon.fault(cut, :stump, "plank") is none
  expect lexicon.fault(cut, :piece, "comet") is none
}

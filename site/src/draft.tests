import ./words { lexicon_of }

fn judged(side: Side, typed: Str) -> (Text, Verdict) {
  lexicon = lexicon_of("comet plan planet plank plankton street")
  result = attempt(lexicon, Cut { stump: "plan", piece: "et" }, side, typed)
  (result.word, result.verdict)
}

test "the new letters or the whole word may be typed, in either case" {
  expect judged(:stump, each("k", " K ", "plank", "Plank")) == ("plank", :ready)
  expect judged(:piece, each("com", "COMET")) == ("comet", :ready)
}

test "letters that make a word both ways are taken as the new ones" {
  (lexicon, cut) = (lexicon_of("cat put putt"), Cut { stump: "ca", piece: "t" })
  expect ["pu", "put", "putt"].map(typed => attempt(lexicon, cut, :piece, typed).word)
    == ["put", "putt", "putt"]
}

test "letters that could still become a word aren't called wrong" {
  expect judged(:stump, " ") == ("plan", :blank)
  expect judged(:stump, each("kt", "pla")).1 == :unfinished
  expect judged(:piece, each("st", "come")).1 == :unfinished
}

test "the old word and unlisted words are refused" {
  expect judged(:stump, each("et", "planet")) == ("planet", :refused(:same_word))
  expect judged(:piece, each("plan", "planet")) == ("planet", :refused(:same_word))
  expect judged(:stump, "z") == ("planz", :refused(:unlisted))
  expect judged(:piece, "é") == ("éet", :refused(:unlisted))
}

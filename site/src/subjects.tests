test "every subject has over a hundred words, and each of them can be grown" {
  lexicon = words.load_lexicon()
  for subject in Subject.all {
    expect subject.words().size > 100
    expect lexicon.words.has_all(subject.words())
  }
}

test "a fruit tree counts as a tree, and a nut as a fruit" {
  expect Subject.garden.words().has(each("lemon", "coconut", "orange", "banana", "mango"))
  expect Subject.produce.words().has(each("walnut", "nut"))
}

import ./levels { Level }
import ./words { load_lexicon }

fn advice_for(animals: List<Text>) -> Text? {
  level = Level { id: "test", title: "Test", subject: :sky, animals, par: 1, tip: "" }
  advice(level.start(), load_lexicon())
}

test "the advice fits the pool" {
  expect advice_for(["planet", "moon"]) is none
  expect advice_for(["sun moon", "star comet orbit"])
    == "Join Red to Purple, and the pool has its five."
  expect advice_for(["sun moon", "star comet moon"]) is none
  expect advice_for(["oyster enzyme"]) == "No arm here can be cut. Undo, or start over."
  expect advice_for(["cat", "dog", "hen"])
    == "The pool is full. Join two starfish, or release one, to make room."
  expect advice_for(["cat dog hen", "pig cow ram", "bee ant fly"])
      ?.ends_with("Release one to make room.")
    == true
}

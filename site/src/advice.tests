import ./helpers { snip }
import ./levels { Level, level_with_id }
import ./words { load_lexicon }

fn advice_for(animals: List<Text>) -> Text? {
  level = Level { id: "test", title: "Test", subject: :sky, animals, par: 1, tip: "" }
  advice(level.start(), load_lexicon())
}

test "the advice fits the pool" {
  expect advice_for(["planet", "moon"]) is none
  expect advice_for(["sun moon", "star comet orbit"])
    == "Join Red to Purple, and the pool has its five."
  expect advice_for(["sun moon", "star comet moon"]) is none
  expect advice_for(["oyster enzyme"]) == "No arm here can be cut. Undo, or start over."
  expect advice_for(["cat", "dog", "hen"])
    == "The pool is full. Join two starfish, or release one, to make room."
  expect advice_for(["cat dog hen", "pig cow ram", "bee ant fly"])
      ?.ends_with("Release one to make room.")
    == true
}

test "a player who is two joins from a win isn't told to start over" {
  lexicon = load_lexicon()
  moves = [
    snip(0, 0, "tr|easure", "trial", "measure"),
    :release(1),
    snip(0, 0, "tri|al", "tribal", "madrigal"),
    snip(0, 0, "tri|bal", "trio", "cymbal"),
    :join(2, 1),
    snip(0, 0, "tr|io", "troop", "arpeggio"),
    :join(2, 1),
    snip(0, 0, "tro|op", "trombone", "bebop"),
  ]

  game = (level_with_id("solo") else panic("Solo has gone")).start().replayed(moves, lexicon)
  expect game.moves == moves and game.is_won_by([:join(0, 1), :join(2, 1)], lexicon)
  expect advice(game, lexicon) == "Join all three starfish, and the pool has its five."
}

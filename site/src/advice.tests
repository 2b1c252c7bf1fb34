import ./helpers { snip_move }
import ./levels { Level, level_with_id }
import ./pool { Pool }
import ./starfish { Starfish }
import ./words { lexicon_of, load_lexicon, word_set }

fn advice_for(animals: List<Text>) -> Text? {
  level = Level { id: "test", title: "Test", subject: :sky, animals, par: 1, tip: "" }
  advice(level.start(), load_lexicon())
}

test "the advice fits the pool" {
  expect advice_for(["planet", "moon"]) is none
  expect advice_for(["sun moon", "star comet orbit"])
    == "Join Red to Purple, and the pool has its five."
  expect advice_for(["sun moon", "star comet moon"]) is none
  expect advice_for(["oyster enzyme"]) == "No arm here can be cut. Undo, or start over."
  expect advice_for(["cat", "dog", "hen"])
    == "The pool is full. Join two starfish, or release one, to make room."
  expect advice_for(["cat dog hen", "pig cow ram", "bee ant fly"])
      ?.ends_with("Release one to make room.")
    == true
}

test "a player who is two joins from a win isn't told to start over" {
  lexicon = load_lexicon()
  moves = [
    snip_move(0, 0, "tr|easure", "trial", "measure"),
    :release(1),
    snip_move(0, 0, "tri|al", "tribal", "madrigal"),
    snip_move(0, 0, "tri|bal", "trio", "cymbal"),
    :join(2, 1),
    snip_move(0, 0, "tr|io", "troop", "arpeggio"),
    :join(2, 1),
    snip_move(0, 0, "tro|op", "trombone", "bebop"),
  ]

  game = (level_with_id("solo") else panic("Solo has gone")).start().replayed(moves, lexicon)
  expect game.moves == moves and game.is_won_by([:join(0, 1), :join(2, 1)], lexicon)
  expect advice(game, lexicon) == "Join all three starfish, and the pool has its five."
}

// Whether any run of joins and releases wins, found by trying them all.
fn can_be_rearranged_to_win(game: Game, lexicon: Lexicon) -> Bool {
  var moves = List<Move>()
  for from in 0..3 {
    moves.push(:release(from))
    for into in 0..3 { moves.push(:join(from, into)) }
  }

  game.is_won() or moves.any(move => {
    var next = copy game
    next.play(move, lexicon) and can_be_rearranged_to_win(next, lexicon)
  })
}

// This deals five wanted words, a twin and an unwanted word in every way among three starfish and
// the sea. No word here completes a part of another.
test "where nothing can be cut, the advice is to give up exactly when nothing wins" {
  set_time_limit(120s)
  (lexicon, wanted) = (lexicon_of("ab cd ef gh ij kl"), word_set("ab cd ef gh ij"))
  for deal in 0..4.pow(7) {
    var hands = List.filled(4, List<Text>())
    for index, word in ["ab", "cd", "ef", "gh", "ij", "ij", "kl"] {
      hands[deal / 4.pow(index) % 4].push(word)
    }

    game = Game(Pool.of(hands[..3].filter_map(arms => Starfish.of(arms)), 3) else continue, wanted)
    if game.is_won() { continue }
    ending = if can_be_rearranged_to_win(game, lexicon) { "has its five." } else { "start over." }
    expect (hands, advice(game, lexicon)?.ends_with(ending)) == (hands, true)
  }
}

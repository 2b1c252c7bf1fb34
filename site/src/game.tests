import ./helpers { comet_snip, short_win }
import ./levels { levels }
import ./words { load_lexicon }

test "a game counts snips and progress, and ends at the goal" {
  lexicon = load_lexicon()
  var game = levels[0].start()
  expect game.progress() == 4
  expect game.play(comet_snip, lexicon)
  expect game.progress() == 4 and not game.is_won()
  expect game.play(:join(2, 1), lexicon)
  expect game.winner() == 1 and game.snips() == 1 and game.progress() == 5
  expect not game.play(:release(1), lexicon)
}

test "a replay stops at the first move that's refused" {
  moves: List<Move> = [:release(1), :release(0), comet_snip]
  expect levels[0].start().replayed(moves, load_lexicon()).moves == [:release(1)]
}

test "a replay stops at a win, and moves that go on after it aren't a way to win" {
  (start, lexicon) = (levels[0].start(), load_lexicon())
  moves: List<Move> = short_win + [:release(0)]
  expect start.replayed(moves, lexicon).moves == moves[..2]
  expect [0, 1, 2, 3].map(count => start.is_won_by(moves[..count], lexicon))
    == [false, false, true, false]
}

test "par earns three pearls, and two snips more still earn two" {
  expect [2, 3, 4, 5, 6, 40].map(snips => pearls(snips, 3)) == [3, 3, 2, 2, 1, 1]
}

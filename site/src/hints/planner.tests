import ../helpers { long_win }
import ../levels { Level, Room, level_with_id, levels }
import ../subjects { Subject }
import ../words { load_lexicon }

fn game_with(animals: List<Text>, subject: Subject, room: Room = 3) -> Game {
  Level { id: "test", title: "Test", subject, animals, room, par: 1, tip: "" }.start()
}

fn planned_snips(game: Game) -> Int? {
  plan(game, load_lexicon()).map(moves => moves.count(move => move is :snip(_)))
}

test "every pool has a plan that's as good as par" {
  set_time_limit(120s)
  for level in levels { expect planned_snips(level.start()) == level.par }
}

test "a plan joins when that's all that it takes" {
  game = game_with(["sun moon", "star comet", "orbit"], :sky)
  expect plan(game, load_lexicon())?.size == 2 and planned_snips(game) == 0
}

test "a plan gives up on a starfish that has an arm that can't be cut" {
  expect planned_snips(game_with(["sun moon star comet oyster"], :sky, room: 2)) is not none
}

test "there's no plan when nothing can be cut" {
  expect planned_snips(game_with(["oyster enzyme"], :sky)) is none
}

test "a plan gives up on a starfish that has an arm with a useless first letter" {
  // No weather word begins with L.
  expect planned_snips(game_with(["winter lantern forest"], :weather)) == 5
}

// POLYP only ever becomes POLYGON, POLYMATH or POLYMER, and KERNEL only KERCHIEF or KEROSENE.
test "a plan gives up on a starfish that has an arm whose regrowths go round in a circle" {
  set_time_limit(120s)
  expect planned_snips(game_with(["captain polyp letter"], :produce, room: 2)) == 5
  expect planned_snips(game_with(["dragon kernel cattle"], :vehicles, room: 2)) == 5
}

fn deep_tide() -> Level {
  level_with_id("deep-2027-03-01") else panic("there's no such pool")
}

test "a plan takes up the known way wherever the game is on it, as after a reload" {
  set_time_limit(120s)
  (level, lexicon, made) = (deep_tide(), load_lexicon(), each(0, 3))
  game = level.start().replayed(level.known_way[..made], lexicon)
  expect plan(game, lexicon, level.known_way) == level.known_way[made..]
}

// The way grows MARLIN into MARIGOLD and VIOLIN, as the fourth and fifth arms.
test "a known way stops at the win, if its stepping stone has become wanted" {
  (level, lexicon) = (deep_tide(), load_lexicon())
  var wanted = level.subject.words()
  wanted.add("violin")
  expect rest_of(level.known_way, Game(level.start().pool, wanted), lexicon) == level.known_way[..6]
}

test "a known way that doesn't win, or is longer than the search's, isn't taken" {
  set_time_limit(120s)
  (game, lexicon) = (levels[0].start(), load_lexicon())
  expect plan(game, lexicon, long_win[..each(1, 4)]) == plan(game, lexicon)
}

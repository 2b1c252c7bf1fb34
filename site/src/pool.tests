import ./words { lexicon_of, word_set }

fn small_list() -> Lexicon {
  lexicon_of("comet moon plank planet plant star street sun tent")
}

// Each text has the words of one starfish.
fn pool_of(animals: [Text], room: Int) -> Pool {
  starfish = animals.filter_map(words => Starfish.of(words.words().list().map(word => Text(word))))
  Pool.of(starfish, room) else panic("they don't fit")
}

fn shown(pool: Pool) -> List<Text> { pool.berths.map(berth => berth?.arms.join(" ") else "") }

fn snip_planet(stump_word: Str, piece_word: Str, at: Int = 4) -> Move {
  :snip(Snip { arm: Arm { berth: 0, place: 1 }, at, stump_word, piece_word })
}

test "the stump regrows in its place, and the piece becomes a new animal" {
  var pool = pool_of(["tent planet", "sun"], 3)
  pool.play(snip_planet("plank", "comet"), small_list())
  expect shown(pool) == ["tent plank", "sun", "comet"]
}

test "a snip that breaks a rule is refused" {
  var pool = pool_of(["tent planet"], 2)
  expect pool.play(snip_planet("planet", "comet"), small_list()) fails Refusal.bad_word
  expect pool.play(snip_planet("plank", "planet"), small_list()) fails Refusal.bad_word
  expect pool.play(snip_planet("comet", "plank"), small_list()) fails Refusal.bad_word
  expect pool.play(snip_planet("plank", "comet", at: 0), small_list()) fails Refusal.not_offered
  expect shown(pool) == ["tent planet", ""]
}

test "there's no cutting in a full pool" {
  var pool = pool_of(["tent planet", "sun"], 2)
  expect pool.play(snip_planet("plank", "comet"), small_list()) fails Refusal.no_room
  pool.play(:release(1), small_list())
  pool.play(snip_planet("plank", "comet"), small_list())
  expect shown(pool) == ["tent plank", "comet"]
}

test "two starfish join if they have no more than five arms between them" {
  var pool = pool_of(["sun moon star", "tent plank", "comet"], 3)
  expect pool.play(:join(2, 2), small_list()) fails Refusal.no_starfish
  pool.play(:join(1, 0), small_list())
  expect shown(pool) == ["sun moon star tent plank", "", "comet"]
  expect pool.play(:join(2, 0), small_list()) fails Refusal.too_many_arms
  expect pool.play(:join(1, 2), small_list()) fails Refusal.no_starfish
}

test "each pair that fits is offered one join, from the smaller starfish to the larger" {
  expect pool_of(["sun", "tent plank", "moon star comet street"], 3).joins()
    == [:join(0, 1), :join(0, 2)]
  expect pool_of(["sun moon", "tent plank", "star"], 3).joins()
    == [:join(1, 0), :join(2, 0), :join(2, 1)]
  expect pool_of(["sun"], 3).joins() == []
}

test "the last starfish stays" {
  var pool = pool_of(["sun", "moon"], 3)
  pool.play(:release(0), small_list())
  expect pool.play(:release(1), small_list()) fails Refusal.last_starfish
  expect pool.play(:release(each(-1, 0, 3)), small_list()) fails Refusal.no_starfish
}

test "the goal is five different wanted words on one starfish" {
  wanted = word_set("comet moon planet star sun")
  expect pool_of(["tent", "comet moon planet star sun"], 3).winner(wanted) == 1
  expect pool_of(["comet moon planet star", "sun"], 3).winner(wanted) is none
  expect pool_of(["comet moon planet star tent"], 3).winner(wanted) is none
  expect pool_of(["comet moon planet star moon"], 3).winner(wanted) is none
}

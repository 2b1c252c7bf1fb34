// JSON that's no move and no record. Some of it would stop a strict parser.
type Junk =
  | unknown_move
  | short_join
  | half_snip
  | repeated_name
  | null
  | word
  | half_emoji
  | fraction
  | huge
  | deep

fn Junk.text(self) -> Text {
  match self {
    :unknown_move => `{"wobble":1}`
    :short_join => `{"join":[1]}`
    :half_snip => `{"snip":{"at":3}}`
    :repeated_name => `{"release":1,"release":2}`
    :null => "null"
    :word => `"lots"`
    :half_emoji => `"\ud83d"`
    :fraction => "1.5"
    :huge => "1e999"
    :deep => "[".repeat(200) + "]".repeat(200)
  }
}

// One value of a save, or the junk that has taken its place.
type Entry<T> = sound(T) | damaged(Junk)

fn Entry.text(self, write: fn(T) -> Text) -> Text {
  match self {
    :sound(value) => write(value)
    :damaged(junk) => junk.text()
  }
}

data SavedPool { moves: Entry<List<Entry<Move>>>, best: Entry<Int>, late_best: Entry<Int> }

fn text_of(current: Entry<u8>, pools: [SavedPool]) -> Text {
  var moves = List<Text>(), best = List<Text>(), late_best = List<Text>()
  for index, pool in pools {
    list = pool.moves.text(
      entries => "[{entries.map(entry => entry.text(move => json.encode(move))).join(",")}]"
    )
    moves.push("\"pool-{index}\":{list}")
    best.push("\"pool-{index}\":{pool.best.text(snips => "{snips}")}")
    late_best.push("\"pool-{index}\":{pool.late_best.text(snips => "{snips}")}")
  }

  id = match current {
    :sound(index) => "\"pool-{index}\""
    :damaged(junk) => "[{junk.text()}]"
  }

  "\{\"current\":{id},\"moves\":\{{moves.join(",")}\},\"best\":\{{best.join(",")}\},\"late_best\":\{{late_best.join(",")}\}\}"
}

fn SavedPool.sound_moves(self) -> List<Move> {
  :sound(entries) = @moves else return []
  var moves = List<Move>()
  for entry in entries {
    :sound(move) = entry else break
    moves.push(move)
  }

  moves
}

fn SavedPool.is_sound(self) -> Bool {
  @best is :sound(_)
    and @late_best is :sound(_)
    and @moves is :sound(entries)
    and entries.all(entry => entry is :sound(_))
}

test "each pool keeps what can be read of its own, whatever else is damaged" (
  current: Entry<u8>,
  pools: List<SavedPool>,
) {
  logbook = from_text(text_of(current, pools))
  expect logbook.current == if current is :sound(index) { "pool-{index}" } else { "" }
  expect logbook.has_lost_progress
    == (current is :damaged(_) or pools.any(pool => not pool.is_sound()))
  for index, pool in pools {
    expect (logbook.moves.get("pool-{index}") else []) == pool.sound_moves()
    expect logbook.best.get("pool-{index}") == if pool.best is :sound(snips) { snips } else { none }
    expect logbook.late_best.get("pool-{index}")
      == if pool.late_best is :sound(snips) { snips } else { none }
  }
}

test "a section that is all junk costs the other sections nothing" (junk: Junk) {
  expect from_text("\{\"moves\":{junk.text()},\"best\":\{\"solo\":4\}\}").best.get("solo") == 4
  expect from_text("\{\"best\":{junk.text()},\"moves\":\{\"solo\":[\{\"release\":1\}]\}\}").moves
      .get("solo")
    == [:release(1)]
}

// A save with something in every section.
const sections: List<(Text, Text)> = [
  ("current", `"solo"`),
  (
    "moves",
    `{"solo":[{"snip":{"arm":{"berth":0,"place":0},"at":3,"stump_word":"tree","piece_word":"measure"}}]}`,
  ),
  ("best", `{"solo":4}`),
  ("late_best", `{"deep-2027-03-02":5}`),
  ("has_lost_progress", "false"),
]

// What has become of one section. An older save has some missing.
type Fate = kept | missing | renamed(Text) | blanked
type Fates = List<Fate> where it.size <= 5

fn save_after(fates: [Fate]) -> Text {
  var members = List<Text>()
  for index, (name, value) in sections {
    match fates.get(index) else :kept {
      :kept => members.push("\"{name}\":{value}")
      :missing => continue
      :renamed(more) => members.push("{json.quote("{name}?{more}")}:{value}")
      :blanked => members.push("\"{name}\":null")
    }
  }

  "\{{members.join(",")}\}"
}

test "a loss is told of exactly when a section is there but unread, and the others are read" (
  fates: Fates,
) {
  is_lost = fates.any(fate => fate is :renamed(_) | :blanked)
  rest = save_after(fates.map(fate => if fate == :kept { Fate.kept } else { :missing }))
  expect is_damaged(save_after(fates)) == is_lost
  expect from_text(save_after(fates))
    == Logbook { ..json.decode<Logbook>(rest), has_lost_progress: is_lost }
}

test "a name that means nothing is a loss, in any object of a save" {
  sound = save_after([])
  for at, byte in sound.bytes {
    if byte != '{' { continue }
    text = "{sound[..at + 1]}\"stray\":true,{sound[at + 1..]}"
    expect is_damaged(text) and from_text(text).has_lost_progress
  }
}

test "a repeated name is a loss, since only one of its values is read" {
  expect is_damaged(each(`{"best":{"solo":4},"best":{}}`, `{"best":{"solo":4,"solo":5}}`))
}

test "another way to write the same save is no loss" {
  sound = save_after([])
  text = each(json.pretty(sound), sound.replace("4", "4.0"), sound.replace("best", `b\u0065st`))
  expect not is_damaged(text) and from_text(text) == from_text(sound)
}

// Reads saved text, and rescues what it can if that's damaged.
part of logbook

// Returns none unless every part of the save is read. Plain decoding would skip a name that it
// doesn't know, and take null for an empty section.
fn read_whole(text: Str) -> Logbook? {
  json.decode_strict<Logbook>(text) catch _ {
    // That also refuses 3.0 for 3, which is no loss. Normalizing mends it, but hides a repeated
    // name.
    if json.try_decode<Logbook>(text) is none { return none }
    json.decode_strict<Logbook>(json.normalize(text)) catch _ { none }
  }
}

pub fn is_damaged(text: Str) -> Bool { read_whole(text) is none }

// Whatever can be read of a save. There's always something, if only an empty logbook.
pub fn from_text(text: Str) -> Logbook {
  claim if is_damaged(text) {
    result.has_lost_progress
  } else {
    identical(some(result), read_whole(text))
  }

  read_whole(text) else salvage(text)
}

fn salvage(text: Str) -> Logbook {
  // A repeated name or deep nesting spoils only the entry that has it.
  lenient = json.Options { allow_duplicates: true, keep_deeper_raw: true }
  save = json.parse_with(text, lenient) catch _ { return Logbook { has_lost_progress: true } }
  Logbook {
    current: save.at("current").as_text() else "",
    moves: by_pool(entries_of(save.at("moves")), readable_moves),
    best: by_pool(entries_of(save.at("best")), node => readable<Int>(node)),
    late_best: by_pool(entries_of(save.at("late_best")), node => readable<Int>(node)),
    has_lost_progress: true,
  }
}

fn entries_of(node: json.Node) -> List<json.Member> {
  (node.as_object() else json.no_members).list()
}

fn by_pool<T: Owned + Equal>(
  entries: [json.Member],
  read_one: pure fn(json.Node) -> T?,
) -> Map<Text, T> {
  // A pool gets what can be read of its own entry, whatever the other pools' entries hold.
  claim every index, entry in entries {
    if read_one(entry.value) is some(value)
        and every later in index + 1..entries.size { entries[later].name != entry.name } {
      result.get(entry.name) == value
    }
  }

  var found = Map<Text, T>()
  for entry in entries {
    if read_one(entry.value) is some(value) { found[entry.name] = value }
  }

  found
}

// The moves after an unreadable one were made in a pool that can't be known.
fn readable_moves(node: json.Node) -> List<Move>? {
  var moves = List<Move>()
  for entry in try node.as_list() { moves.push(readable<Move>(entry) else break) }

  moves
}

fn readable<T: Json + Owned>(node: json.Node) -> T? {
  node.decode<T>() catch _ { none }
}

// The pools that there are to play.
import ./game { Game }
import ./pool { Pool }
import ./starfish { Starfish }
import ./subjects { Subject }

pub data Level {
  // Progress is saved under the id, so it mustn't change.
  key id: Text,
  title: Text,
  subject: Subject,
  // The words of each starfish, with spaces between them.
  animals: List<Text>,
  // How many starfish the pool can hold.
  room: Int = 3,
  // The snips in the best solution that we know of.
  par: Int,
  tip: Text,
}

pub fn Level.start(self) -> Game {
  animals = @animals.map(text => starfish_of(text))
  Game(Pool.of(animals, @room) else panic("{@id} has no room for its starfish"), @subject.words())
}

fn starfish_of(text: Str) -> Starfish {
  Starfish.of(text.words().list().map(word => Text(word))) else panic("{text} isn't a starfish")
}

pub fn level_with_id(id: Str) -> Level? { levels.first_where(level => level.id == id) }

pub fn Level.next(self) -> Level? {
  levels.get((try levels.find_where(level => level.id == @id)) + 1)
}

pub const levels: List<Level> = [
  Level {
    id: "first-snip",
    title: "First snip",
    subject: :sky,
    animals: ["bucket planet spade candle shell", "moon star orbit venus"],
    par: 1,
    tip: "One starfish is an arm short. Snip PLANET after PLAN, and grow the loose ET into something with a tail.",
  },
  Level {
    id: "two-for-one",
    title: "Two for one",
    subject: :mammals,
    animals: ["otter wallet zebra horse"],
    par: 1,
    tip: "With the right cut, the stump and the loose piece both grow into wanted words.",
  },
  Level {
    id: "paint-box",
    title: "Paint box",
    subject: :colors,
    animals: ["crown teal garden"],
    par: 2,
    tip: "Every snip needs room for a new starfish. Join two, or release one, to make some.",
  },
]

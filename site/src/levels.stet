// The pools that there are to play.
import ./deep
import ./game { Game }
import ./ordinary
import ./pool { Move, Pool }
import ./starfish { Starfish }
import ./subjects { Subject }
import ./tide { tide_with_id }

// The picture has places, and the starfish have colors, for no more than three.
pub type Room = Int where 2 <= it <= 3

pub data Level {
  // Progress is saved under the id, so it mustn't change.
  key id: Text,
  title: Text,
  subject: Subject,
  // The words of each starfish, with spaces between them.
  animals: List<Text>,
  // How many starfish the pool can hold.
  room: Room = 3,
  // The snips in the best solution that we know of.
  par: Int,
  tip: Text,
  // A way to win in par, for a pool where the hints' search can't be relied on to find one.
  known_way: List<Move> = [],
}

pub fn Level.start(self) -> Game {
  animals = @animals.map(text => starfish_of(text))
  Game(Pool.of(animals, @room) else panic("{@id} has no room for its starfish"), @subject.words())
}

fn starfish_of(text: Str) -> Starfish {
  Starfish.of(text.words().list().map(word => Text(word))) else panic("{text} isn't a starfish")
}

pub fn level_with_id(id: Str) -> Level? {
  tide = tide_with_id(id) else return levels.first_where(level => level.id == id)
  match tide.depth {
    :ordinary => ordinary.level_on(tide.date)
    :deep => deep.level_on(tide.date)
  }
}

pub fn Level.next(self) -> Level? {
  levels.get((try levels.find_where(level => level.id == @id)) + 1)
}

pub const levels: List<Level> = [
  Level {
    id: "first-snip",
    title: "First snip",
    subject: :sky,
    animals: ["picnic planet spade candle shell", "moon star orbit venus"],
    par: 1,
    tip: "Purple is one arm short. Click PLANET just after PLAN to snip it. Regrow the stump as PLANK, and the loose ET as something with a tail.",
  },
  Level {
    id: "two-for-one",
    title: "Two for one",
    subject: :mammals,
    animals: ["otter wallet zebra horse"],
    par: 1,
    tip: "With the right cut, the stump and the loose piece both grow into wanted words.",
  },
  Level {
    id: "paint-box",
    title: "Paint box",
    subject: :colors,
    animals: ["crown teal garden"],
    par: 2,
    tip: "Every snip needs room for a new starfish. Join two, or release one, to make some.",
  },
  Level {
    id: "anatomy",
    title: "Anatomy lesson",
    subject: :body,
    animals: ["spider throne butter"],
    par: 3,
    tip: "Try a few cuts before you commit. Each one shows how many wanted words its two parts can grow into.",
  },
  Level {
    id: "tight-squeeze",
    title: "Tight squeeze",
    subject: :produce,
    animals: ["captain parrot letter"],
    room: 2,
    par: 3,
    tip: "A boulder has rolled in, and there's only room for two. Each new starfish has to join or go before you snip again.",
  },
  Level {
    id: "two-broods",
    title: "Two broods",
    subject: :birds,
    animals: ["carrot magnet", "jungle cactus"],
    par: 3,
    tip: "Think before you join. An unwanted arm takes up a place, and costs a snip to put right.",
  },
  Level {
    id: "second-growth",
    title: "Second growth",
    subject: :vehicles,
    animals: ["dragon kettle"],
    room: 2,
    par: 3,
    tip: "Two arms make only four words. But a word that has regrown can be cut again, even a wanted one.",
  },
  Level {
    id: "solo",
    title: "Solo",
    subject: :music,
    animals: ["treasure"],
    par: 4,
    tip: "A whole starfish can grow from a single arm. Choose regrowths that will cut well in their turn.",
  },
  Level {
    id: "tough-shell",
    title: "Tough shell",
    subject: :clothes,
    animals: ["castle sunset oyster turtle bucket"],
    par: 5,
    tip: "OYSTER can't be cut anywhere, so this starfish can never win. Breed one that can.",
  },
  Level {
    id: "change-of-air",
    title: "Change in the air",
    subject: :weather,
    animals: ["winter lantern forest"],
    par: 5,
    tip: "However often you cut an arm, it keeps its first letter. No weather word here begins with L.",
  },
  Level {
    id: "stepping-stones",
    title: "Stepping stones",
    subject: :garden,
    animals: ["picnic biscuit blanket"],
    par: 5,
    tip: "No cut here gives a wanted word at once. Grow something that's easier to cut, and go on from there.",
  },
  Level {
    id: "low-tide",
    title: "Low tide",
    subject: :sea,
    animals: ["mirror teapot", "chimney cactus enzyme"],
    room: 2,
    par: 5,
    tip: "The pool is full already, and its words are stubborn. Will you join these two, or let one go?",
  },
]

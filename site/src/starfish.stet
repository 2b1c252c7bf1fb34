// One animal, and the ways that it can change.

pub const place_count = 5

pub type Place = Int where 0 <= it < place_count

// Each of the five places holds an arm, which is a word, or is empty.
pub type Starfish { pub readonly arms: List<Text?> }
  claim @arms.size == place_count
  claim any arm in @arms { arm is not none }

// A new animal, grown from a loose piece. Biologists call this stage a comet.
pub fn Starfish.comet(word: Str, place: Place) -> Starfish {
  claim result.arms[place] == word
  claim every other in 0..place_count { other == place or result.arms[other] is none }

  var arms: List<Text?> = List.filled(place_count, none)
  arms[place] = word
  Starfish { arms }
}

// Returns none unless there are from one to five words.
pub fn Starfish.of(words: [Text]) -> Starfish? {
  if not (1 <= words.size <= place_count) { return none }
  var starfish = Starfish.comet(words[0], 0)
  for place in 1..words.size { starfish.set_arm(place, words[place]) }

  starfish
}

pub fn Starfish.set_arm(edit self, place: Place, word: Str) {
  claim @arms[place] == word
  claim every other in 0..place_count { other == place or @arms[other] == old @arms[other] }

  @arms[place] = word
}

pub fn Starfish.words(self) -> List<Text> { @arms.filter_map(arm => arm) }

pub fn Starfish.free_places(self) -> Int { @arms.count(arm => arm is none) }

pub fn Starfish.has_room_for(self, other: Starfish) -> Bool {
  other.arms.count(arm => arm is not none) <= @free_places()
}

// Gives the other animal's arms to this one's empty places.
pub fn Starfish.absorb(edit self, other: Starfish) {
  require @has_room_for(other)

  // The arms that it had stay where they were.
  claim every place in 0..place_count {
    old @arms[place] is none or @arms[place] == old @arms[place]
  }

  // No word is lost, and none is made.
  claim every word: Text {
    @arms.count(arm => arm == word)
      == (old @arms).count(arm => arm == word) + other.arms.count(arm => arm == word)
  }

  for incoming in other.arms {
    if incoming is none { continue }
    place = @arms.find_where(arm => arm is none) else panic("there was room for every arm")
    @arms[place] = incoming
  }
}

// Whether an arm brings the goal nearer. Of two arms with the same word, only the first does.
pub fn Starfish.counts(self, place: Place, wanted: Set<Text>) -> Bool {
  word = @arms[place] else return false
  wanted.has(word) and not @arms[..place].has(word)
}

// How many different wanted words it has.
pub fn Starfish.score(self, wanted: Set<Text>) -> Int {
  claim 0 <= result <= place_count
  claim (result == place_count) == is_goal(self, wanted)

  var score = 0
  for place in 0..place_count {
    if @counts(place, wanted) { score += 1 }
  }

  score
}

// The goal is five different words, all of them wanted.
pub spec fn is_goal(starfish: Starfish, wanted: Set<Text>) -> Bool {
  every place in 0..place_count {
    starfish.arms[place] is some(word)
      and wanted.has(word)
      and every other in 0..place { starfish.arms[other] != word }
  }
}

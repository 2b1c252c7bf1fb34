// One animal, and how near it is to the goal.

pub const place_count = 5

// Each arm is a word. They fill the five places in order, and any places after them are empty.
pub type Starfish { pub readonly arms: List<Text> }
  claim 1 <= @arms.size <= 5

// Returns none unless there are from one to five words.
pub fn Starfish.of(words: [Text]) -> Starfish? {
  claim (result is not none) == (1 <= words.size <= 5)
  claim if result is some(animal) { animal.arms == words }

  if 1 <= words.size <= place_count { Starfish { arms: words } } else { none }
}

// A new animal, grown from a loose piece. Biologists call this stage a comet.
pub fn Starfish.comet(word: Str) -> Starfish { Starfish { arms: [word] } }

pub fn Starfish.regrow(edit self, place: Int, word: Str) { @arms[place] = word }

pub fn Starfish.joined_with(self, other: Starfish) -> Starfish? {
  if @arms.size + other.arms.size > place_count { return none }
  Starfish { arms: @arms + other.arms }
}

// Whether an arm brings the goal nearer. Of two arms with the same word, only the first does.
pub fn Starfish.counts(self, place: Int, wanted: Set<Text>) -> Bool {
  claim result == (wanted.has(@arms[place]) and @arms.find(@arms[place]) == place)

  wanted.has(@arms[place]) and not @arms[..place].has(@arms[place])
}

// How many different wanted words it has.
pub fn Starfish.score(self, wanted: Set<Text>) -> Int {
  claim result == wanted_among(@arms, wanted)
  claim 0 <= result <= @arms.size
  claim (result == place_count) == is_goal(self, wanted)

  var score = 0
  for place in 0..@arms.size {
    // The score so far is that of the arms so far, and it's perfect only while they all count.
    invariant score == wanted_among(@arms[..place], wanted)
    invariant (score == place) == every earlier in 0..place {
      wanted.has(@arms[earlier]) and every other in 0..earlier { @arms[other] != @arms[earlier] }
    }

    proof one_more_arm(@arms, place, wanted)
    if @counts(place, wanted) { score += 1 }
  }

  score
}

// This counts the wanted words and not the arms, so twins count once.
pub spec fn wanted_among(arms: [Text], wanted: Set<Text>) -> Int {
  wanted.keys().count(word => arms.has(word))
}

proof fn one_more_arm(arms: [Text], place: Int, wanted: Set<Text>) {
  require 0 <= place < arms.size

  spec is_new = wanted.has(arms[place]) and not arms[..place].has(arms[place])
  claim wanted_among(arms[..place + 1], wanted) == wanted_among(arms[..place], wanted) + Int(is_new)

  if not wanted.has(arms[place]) {
    count_same(wanted.keys(), word => arms[..place + 1].has(word), word => arms[..place].has(word))
  }
}

// The goal is five different words, all of them wanted.
pub spec fn is_goal(starfish: Starfish, wanted: Set<Text>) -> Bool {
  starfish.arms.size == 5 and every place, word in starfish.arms {
    wanted.has(word) and every other in 0..place { starfish.arms[other] != word }
  }
}

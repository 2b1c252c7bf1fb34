import ../helpers { comet_snip, cut_of }
import ../levels { levels }
import ../words { load_lexicon }

// New letters are written in lowercase, and a wanted word has a star.
fn spelled(limb: Limb) -> Text {
  letters = limb.letters.map(letter => if letter.is_new {
    "{letter.sign}".lower_ascii()
  } else {
    "{letter.sign}"
  })

  letters.join("") + if limb.is_wanted { "*" } else { "" }
}

fn drawn(stump_typed: Str, piece_typed: Str) -> List<Text> {
  cut = cut_of("plan|et")
  open = Draft { arm: Arm { berth: 0, place: 1 }, word: "planet", cut, stump_typed, piece_typed }
  figures(levels[0].start(), open, load_lexicon())
    .map(figure => figure?.limbs.map(spelled).join(" ") else "")
}

test "a cut arm and its loose piece show the letters that have been typed" {
  expect drawn("", "") == ["PICNIC PLAN? SPADE CANDLE SHELL", "MOON* STAR* ORBIT* VENUS*", "?ET"]
  expect drawn("k", "co")[0] == "PICNIC PLANk SPADE CANDLE SHELL"
  expect drawn("k", "co")[2] == "coET"
  expect drawn("k", each("com", "comet"))[2] == "comET*"
}

test "a plural is drawn as its singular" {
  expect drawn(each("ks", "planks"), "comets")
    == ["PICNIC PLANk SPADE CANDLE SHELL", "MOON* STAR* ORBIT* VENUS*", "comET*"]
  expect drawn("s", "planets")
    == ["PICNIC PLAN? SPADE CANDLE SHELL", "MOON* STAR* ORBIT* VENUS*", "planET"]
}

test "a refused whole word is drawn alone, but not its plural or an unfinished one" {
  expect drawn("planked", "blet")
    == ["PICNIC PLANked SPADE CANDLE SHELL", "MOON* STAR* ORBIT* VENUS*", "blET"]
  expect drawn("plankto", "blets")
    == ["PICNIC PLANplan SPADE CANDLE SHELL", "MOON* STAR* ORBIT* VENUS*", "bletsET"]
}

test "the old word isn't shown as wanted, and nonsense can't outgrow the berth" {
  expect drawn("planet", "é字zzzzzz")
    == ["PICNIC PLANet SPADE CANDLE SHELL", "MOON* STAR* ORBIT* VENUS*", "é字zzzzET"]
}

test "anything at all can be typed" (stump_typed: Text, piece_typed: Text) {
  lexicon = words.lexicon_of("plank planet comet")
  cut = cut_of("plan|et")
  open = Draft { arm: Arm { berth: 0, place: 1 }, word: "planet", cut, stump_typed, piece_typed }
  expect figures(levels[0].start(), open, lexicon).all(figure => figure is not none)
}

fn inward_words(game: Game) -> List<Text> {
  var found = List<Text>()
  for figure in figures(game, none, load_lexicon()).filter_map(figure => figure) {
    for place, limb in figure.limbs {
      if figure.reads_inward(place) { found.push(spelled(limb)) }
    }
  }

  found
}

test "words read outward in play, and after a win those that would be upside down read inward" {
  lexicon = load_lexicon()
  game = levels[0].start().replayed([comet_snip], lexicon)
  expect inward_words(game) == []
  expect inward_words(game.replayed([:join(2, 1)], lexicon))
    == ["CANDLE", "SHELL", "VENUS*", "COMET*"]
}

import ./helpers { cut_of }
import ./words { lexicon_of }

const planets = "comet plan planet plank plankton street"

// What's drawn, the verdict, any fault, and any plural that the letters are taken for.
fn judged(list: Str, cut: Str, side: Side, typed: Str) -> (Text, Verdict, Fault?, Text?) {
  Attempt { reading, verdict, drawn } = attempt(lexicon_of(list), cut_of(cut), side, typed)
  (drawn, verdict, reading.fault, reading.plural?.word)
}

test "the new letters or the whole word may be typed, in either case" {
  expect judged(planets, "plan|et", :stump, each("k", " K ", "plank", "Plank"))
    == ("plank", :ready, none, none)
  expect judged(planets, "plan|et", :piece, each("com", "COMET")) == ("comet", :ready, none, none)
}

test "letters that make a word both ways are taken as the new ones" {
  expect ["pu", "put", "putt"].map(typed => judged("cat put putt", "ca|t", :piece, typed).0)
    == ["put", "putt", "putt"]
}

test "letters that could still become a word aren't called wrong" {
  expect judged(planets, "plan|et", :stump, " ") == ("plan", :blank, :not_grown, none)
  expect judged(planets, "plan|et", :stump, each("kt", "pla")).1 == :unfinished
  expect judged(planets, "plan|et", :piece, each("st", "come")).1 == :unfinished
}

test "the old word and unlisted words are refused" {
  expect judged(planets, "plan|et", :stump, each("et", "planet"))
    == ("planet", :refused, :same_word, none)
  expect judged(planets, "plan|et", :piece, each("plan", "planet"))
    == ("planet", :refused, :same_word, none)
  expect judged(planets, "plan|et", :stump, "z") == ("planz", :refused, :unlisted, none)
  expect judged(planets, "plan|et", :piece, "é") == ("éet", :refused, :unlisted, none)
}

test "a plural is taken as its singular, as new letters or whole" {
  expect judged("plank", "plan|et", :stump, each("ks", " Planks "))
    == ("plank", :ready, none, "planks")
  expect judged("tansy", "tan|go", :stump, each("sies", "tansies"))
    == ("tansy", :ready, none, "tansies")
  expect judged("dress", "venu|s", :piece, each("dresse", "dresses"))
    == ("dress", :ready, none, "dresses")
}

test "a listed word comes before a plural, and then new letters before a whole word" {
  expect judged("bus", "venu|s", :piece, "bus") == ("bus", :ready, none, none)
  expect judged("ooze oozes", "o|wl", :stump, "ozes") == ("oozes", :ready, none, none)
  expect judged("ooze ozes", "o|wl", :stump, "ozes") == ("ozes", :ready, none, none)
  expect judged("eel eeel", "e|gg", :stump, "eels") == ("eeel", :ready, none, "eeels")
}

test "a singular is never taken for new letters" {
  expect judged("sock socket", "plan|et", :piece, "socks") == ("sockset", :refused, :unlisted, none)
}

test "a singular has to obey the cut" {
  expect judged("planet", "plan|et", each(Side.stump, Side.piece), "planets")
    == ("planet", :refused, :same_word, "planets")
  expect judged("plan", "plan|et", :stump, each("s", "plans"))
    == ("plan", :refused, :not_grown, "plans")
  expect judged("city", "citi|zen", :stump, each("es", "cities"))
    == ("cities", :refused, :part_changed, "cities")
  expect judged("sock", "venu|s", :piece, each("sock", "socks"))
    == ("socks", :refused, :part_changed, "socks")
  expect judged("pinkie pinky", "s|ky", :piece, "pinkies")
    == ("pinkiesky", :refused, :part_changed, "pinkies")
}

test "a listed word that's been cut isn't taken for a plural" {
  expect judged("trunk trunks", "t|runks", :stump, each("runks", "trunks"))
    == ("trunks", :refused, :same_word, none)
}

test "letters on the way to a plural, or through one, aren't called wrong" {
  expect judged("tansy", "tan|go", :stump, each("si", "sie", "tansi", "tansie")).1 == :unfinished
  expect judged("mango", "tan|go", :piece, "mangoe").1 == :unfinished
  expect judged("sun sunset", "sun|ny", :stump, "s") == ("suns", :unfinished, :not_grown, "suns")
  expect judged(planets, "plan|et", :stump, "ke") == ("planke", :refused, :unlisted, none)
}

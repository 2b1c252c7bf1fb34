import ./words { lexicon_of }

fn judged(side: Side, typed: Str) -> (Text, Verdict, Fault?) {
  lexicon = lexicon_of("comet plan planet plank plankton street")
  result = attempt(lexicon, Cut { stump: "plan", piece: "et" }, side, typed)
  (result.drawn, result.verdict, result.reading.fault)
}

test "the new letters or the whole word may be typed, in either case" {
  expect judged(:stump, each("k", " K ", "plank", "Plank")) == ("plank", :ready, none)
  expect judged(:piece, each("com", "COMET")) == ("comet", :ready, none)
}

test "letters that make a word both ways are taken as the new ones" {
  (lexicon, cut) = (lexicon_of("cat put putt"), Cut { stump: "ca", piece: "t" })
  expect ["pu", "put", "putt"].map(typed => attempt(lexicon, cut, :piece, typed).drawn)
    == ["put", "putt", "putt"]
}

test "letters that could still become a word aren't called wrong" {
  expect judged(:stump, " ") == ("plan", :blank, :not_grown)
  expect judged(:stump, each("kt", "pla")).1 == :unfinished
  expect judged(:piece, each("st", "come")).1 == :unfinished
}

test "the old word and unlisted words are refused" {
  expect judged(:stump, each("et", "planet")) == ("planet", :refused, :same_word)
  expect judged(:piece, each("plan", "planet")) == ("planet", :refused, :same_word)
  expect judged(:stump, "z") == ("planz", :refused, :unlisted)
  expect judged(:piece, "é") == ("éet", :refused, :unlisted)
}

// The cut is written as in "plan|et".
fn judged_in(list: Str, bar_cut: Str, side: Side, typed: Str) -> (Text, Verdict, Fault?, Text?) {
  (stump, piece) = bar_cut.cut('|')
  cut = Cut { stump, piece: piece else panic("{bar_cut} has no bar") }
  result = attempt(lexicon_of(list), cut, side, typed)
  (result.drawn, result.verdict, result.reading.fault, result.reading.plural?.word)
}

test "a plural is taken as its singular, as new letters or whole" {
  expect judged_in("plank", "plan|et", :stump, each("ks", " Planks "))
    == ("plank", :ready, none, "planks")
  expect judged_in("tansy", "tan|go", :stump, each("sies", "tansies"))
    == ("tansy", :ready, none, "tansies")
  expect judged_in("dress", "venu|s", :piece, each("dresse", "dresses"))
    == ("dress", :ready, none, "dresses")
}

test "a listed word comes before a plural, and then new letters before a whole word" {
  expect judged_in("bus", "venu|s", :piece, "bus") == ("bus", :ready, none, none)
  expect judged_in("ooze oozes", "o|wl", :stump, "ozes") == ("oozes", :ready, none, none)
  expect judged_in("ooze ozes", "o|wl", :stump, "ozes") == ("ozes", :ready, none, none)
  expect judged_in("eel eeel", "e|gg", :stump, "eels") == ("eeel", :ready, none, "eeels")
}

test "a singular is never taken for new letters" {
  expect judged_in("sock socket", "plan|et", :piece, "socks")
    == ("sockset", :refused, :unlisted, none)
}

test "a singular has to obey the cut" {
  expect judged_in("planet", "plan|et", each(Side.stump, Side.piece), "planets")
    == ("planet", :refused, :same_word, "planets")
  expect judged_in("plan", "plan|et", :stump, each("s", "plans"))
    == ("plan", :refused, :not_grown, "plans")
  expect judged_in("city", "citi|zen", :stump, each("es", "cities"))
    == ("cities", :refused, :part_changed, "cities")
  expect judged_in("sock", "venu|s", :piece, each("sock", "socks"))
    == ("socks", :refused, :part_changed, "socks")
  expect judged_in("pinkie pinky", "s|ky", :piece, "pinkies")
    == ("pinkiesky", :refused, :part_changed, "pinkies")
}

test "a listed word that's been cut isn't taken for a plural" {
  expect judged_in("trunk trunks", "t|runks", :stump, each("runks", "trunks"))
    == ("trunks", :refused, :same_word, none)
}

test "letters on the way to a plural, or through one, aren't called wrong" {
  expect judged_in("tansy", "tan|go", :stump, each("si", "sie", "tansi", "tansie")).1 == :unfinished
  expect judged_in("mango", "tan|go", :piece, "mangoe").1 == :unfinished
  expect judged_in("sun sunset", "sun|ny", :stump, "s") == ("suns", :unfinished, :not_grown, "suns")
  expect judged(:stump, "ke") == ("planke", :refused, :unlisted)
}

import ./words { load_lexicon }

// Each word's singular by the real list, or a dash if it isn't a plural.
fn singulars(text: Str) -> Text {
  lexicon = load_lexicon()
  text.words().list().map(word => as_plural(lexicon, word)?.singular else "-").join(" ")
}

test "a plural adds S, adds ES after six endings, or turns Y into IES" {
  expect singulars("socks shoes gloves") == "sock shoe glove"
  expect singulars("dresses foxes waltzes peaches starfishes mangoes")
    == "dress fox waltz peach starfish mango"
  expect singulars("tansies skies") == "tansy sky"
}

test "no other ending makes a plural" {
  expect singulars("plankes monthes plankss sockies planked wolves s es ies") == "- - - - - - - - -"
}

test "a listed word is always itself" { expect singulars("trunks glasses news sock") == "- - - -" }

test "the first way that fits is used, whatever the grammar" {
  expect singulars("touches corpses pinkies") == "touche corpse pinkie"
  expect singulars("grows leaves peachs") == "grow leave peach"
}

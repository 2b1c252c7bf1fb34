// Plurals that are taken as their singulars. Those that are refused are in refusals.tests.
import test_tabs { css }
import ./player {
  animals, choose_cut, open_game, open_pool, saved_text, snip, streak_in_win, type_both, verdicts,
  with_comet,
}

with test_tabs

test "the fields keep their plurals, and the singulars grow and are saved" {
  set_time_limit(120s)
  tab = open_game()
  choose_cut(tab, "PLAN|ET")
  type_both(tab, "ks", "comets")
  expect verdicts(tab) == [
    "PLANKS is taken as PLANK. PLANK will grow, but it isn't wanted.",
    "COMETS is taken as COMET. COMET is wanted!",
  ]
  expect tab.value("Stump") == "ks" and tab.value("Loose piece") == "comets"
  tab.click("Grow both")
  expect animals(tab) == with_comet
  expect saved_text(tab).contains(`"stump_word":"plank","piece_word":"comet"`)
  tab.reload()
  expect animals(tab) == with_comet
  tab.click("Join Blue to Purple")
  expect tab.texts(css(".victory [role=status]")) == ["You took 1 snip, right on par."]
}

test "a tide is won with each kind of plural, and the counts leave them out" {
  set_time_limit(120s)
  tab = open_game()
  open_pool(tab, "Today's tide")
  choose_cut(tab, "PEAC|OCK")
  expect tab.texts(css(".tally")) == ["4 words fit, 1 wanted", "46 words fit, 3 wanted"]
  type_both(tab, "hes", "shamrocks")
  tab.click("Grow both")
  expect animals(tab)[..2] == ["PEACH APRON TANGO", "SHAMROCK"]
  tab.click("Join Purple to Red")
  snip(tab, "APR|ON", " Apricots ", "LEMONS")
  expect animals(tab)[..2] == ["PEACH APRICOT TANGO SHAMROCK", "LEMON"]
  tab.click("Join Purple to Red")
  snip(tab, "TAN|GO", "sies", "mangoes")
  expect animals(tab)[..2] == ["PEACH APRICOT TANSY SHAMROCK LEMON", "MANGO"]
  expect tab.texts(css(".victory [role=status]")) == ["You took 3 snips, right on par."]
  expect streak_in_win(tab) == "Streak 1, longest 1"
}

test "a plural of ten letters can be typed, and a longer word isn't cut down to one" {
  set_time_limit(120s)
  tab = open_game()
  choose_cut(tab, "ST|AR")
  for letter in "starfishes".chars {
    tab.press("{letter}")
    expect tab.count(css(".wrong")) == 0 or tab.value("Stump") == "star"
  }

  expect tab.value("Stump") == "starfishes"
  tab.press("s")
  expect verdicts(tab)[0] == "Words here have no more than eight letters."
  type_both(tab, "starfishes", "pulsars")
  tab.click("Grow both")
  expect animals(tab)[1..] == ["MOON STARFISH ORBIT VENUS", "PULSAR"]
}

test "only the three ways make a plural" {
  set_time_limit(120s)
  tab = open_game()
  before = animals(tab)
  choose_cut(tab, "PLAN|ET")
  type_both(tab, "es", "com")
  expect verdicts(tab)[0] == "PLANES is taken as PLANE. PLANE will grow, but it isn't wanted."
  for (typed, verdict) in [
    ("kes", "PLANKES isn't listed. Few plurals or verb forms are."),
    ("kss", "PLANKSS isn't in the word list."),
    ("ked", "PLANKED isn't listed. Few plurals or verb forms are."),
  ] {
    tab.type("Stump", typed)
    expect verdicts(tab)[0] == verdict and tab.count(css(".stump .wrong")) == 1
    tab.click("Grow both")
    expect animals(tab) == before and tab.value("Stump") == typed
  }
}

test "a listed word is itself, though it looks like a plural" {
  set_time_limit(120s)
  tab = open_game()
  open_pool(tab, "Tough shell")
  choose_cut(tab, "T|URTLE")
  type_both(tab, "runks", "h")
  expect verdicts(tab)[0] == "TRUNKS is wanted!"
  tab.click("Grow both")
  expect animals(tab)[..2] == ["CASTLE SUNSET OYSTER TRUNKS BUCKET", "HURTLE"]
}

test "a plural's singular can be a twin" {
  set_time_limit(120s)
  tab = open_game()
  open_pool(tab, "Anatomy lesson")
  snip(tab, "SPI|DER", "nes", "bladders")
  expect animals(tab)[..2] == ["SPINE THRONE BUTTER", "BLADDER"]
  choose_cut(tab, "THRO|NE")
  tab.type("Loose piece", "spines")
  expect verdicts(tab)[1] == "SPINES is taken as SPINE. SPINE is wanted, but twins count only once."
}

// What a field says of letters that don't grow.
import test_tabs { css }
import ./player { animals, choose_cut, open_game, snip, type_both, verdicts }

with test_tabs

test "each mistake is explained, and leaves the pool as it was" {
  set_time_limit(120s)
  tab = open_game()
  before = animals(tab)
  snip(tab, "PLAN|ET", "et", "zz")
  expect tab.texts(css(".verdict"))
    == ["It can't grow back into PLANET.", "ZZET isn't in the word list."]
  tab.type("Stump", "etary")
  expect tab.is_visible("Words here have no more than eight letters.")
  tab.type("Stump", "ked")
  expect tab.is_visible("PLANKED isn't listed. Few plurals or verb forms are.")
  tab.type("Stump", "k")
  tab.type("Loose piece", "")
  tab.click("Grow both")
  expect tab.texts(css(".verdict"))
    == ["PLANK will grow, but it isn't wanted.", "The piece has to grow too."]
  tab.type("Loose piece", "co")
  expect tab.count(css(".wrong")) == 0
  tab.click("Grow both")
  expect tab.is_visible("COET isn't in the word list.")
  tab.press("escape")
  expect animals(tab) == before and tab.count(css(".cutter")) == 0
}

test "a whole word that's refused is explained as that word" {
  set_time_limit(120s)
  tab = open_game()
  snip(tab, "PLAN|ET", "planked", "frisket")
  expect tab.texts(css(".verdict"))
    == ["PLANKED isn't listed. Few plurals or verb forms are.", "FRISKET isn't in the word list."]
  tab.type("Stump", "planetary")
  expect tab.is_visible("Words here have no more than eight letters.")
}

test "a whole word's plural is refused as the word that was typed" {
  set_time_limit(120s)
  tab = open_game()
  choose_cut(tab, "PLAN|ET")
  for (typed, verdict) in [
    ("applets", "APPLETS isn't in the word list."),
    ("friskets", "FRISKETS isn't in the word list."),
    ("blets", "BLETS isn't in the word list."),
    ("applet", "APPLET isn't in the word list."),
    ("zzz", "ZZZET isn't in the word list."),
    ("ets", "ETSET isn't in the word list."),
    ("supermarket", "Words here have no more than eight letters."),
    ("clarinets", "CLARINETS is taken as CLARINET. CLARINET will grow, but it isn't wanted."),
  ] {
    tab.type("Loose piece", typed)
    expect verdicts(tab)[1] == verdict
  }
}

test "an unfinished whole word is refused as that word, when it stops the snip" {
  set_time_limit(120s)
  tab = open_game()
  choose_cut(tab, "PLAN|ET")
  tab.type("Stump", "plankto")
  expect verdicts(tab)[0] == "" and tab.count(css(".wrong")) == 0
  tab.click("Grow both")
  expect verdicts(tab)[0] == "PLANKTO isn't in the word list."
  tab.press("n")
  expect verdicts(tab)[0] == "PLANKTON will grow, but it isn't wanted."
}

test "a whole word is named as it was typed, however it's drawn" {
  set_time_limit(120s)
  tab = open_game()
  choose_cut(tab, "PLAN|ET")
  type_both(tab, "plankto", "blets")
  expect verdicts(tab) == ["", "BLETS isn't in the word list."]
  expect tab.count(css(".stump .wrong")) == 0 and tab.count(css(".piece .wrong")) == 1
  type_both(tab, "planked", "blet")
  expect verdicts(tab)
    == ["PLANKED isn't listed. Few plurals or verb forms are.", "BLET isn't in the word list."]
}

test "a listed word that only looks like a plural isn't called unlisted" {
  set_time_limit(120s)
  tab = open_game()
  choose_cut(tab, "ORBI|T")
  for word in ["shorts", "pants"] {
    tab.type("Loose piece", word)
    tab.type("Stump", "ter")
    tab.click("Grow both")
    expect verdicts(tab)[1] == "The piece has to keep T."
  }
}

test "a plural is refused if its singular doesn't obey the cut, and the field says why" {
  set_time_limit(120s)
  tab = open_game()
  before = animals(tab)
  snip(tab, "PLAN|ET", "s", "planets")
  expect verdicts(tab) == [
    "PLANS is taken as PLAN. The stump has to grow too.",
    "PLANETS is taken as PLANET. It can't grow back into PLANET.",
  ]
  snip(tab, "VENU|S", "e", "socks")
  expect verdicts(tab)[1] == "SOCKS is taken as SOCK. The piece has to keep S."
  expect animals(tab) == before
}

test "a plural on the way to another word is explained only when it stops the snip" {
  set_time_limit(120s)
  tab = open_game()
  choose_cut(tab, "SPA|DE")
  type_both(tab, "s", "si")
  expect verdicts(tab)[0] == "" and tab.count(css(".wrong")) == 0
  tab.click("Grow both")
  expect verdicts(tab)[0] == "SPAS is taken as SPA. The stump has to grow too."
}

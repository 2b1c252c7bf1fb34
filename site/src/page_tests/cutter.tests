import test_tabs { css }
import ./player { animals, choose_cut, open_game, open_pool, snip }

with test_tabs

test "a snip regrows the stump in place, and the piece on a new starfish" {
  tab = open_game()
  snip(tab, "PLAN|ET", "k", "com")
  expect animals(tab) == ["PICNIC PLANK SPADE CANDLE SHELL", "MOON STAR ORBIT VENUS", "COMET"]
  expect tab.texts(css(".arm.wanted")) == ["MOON", "STAR", "ORBIT", "VENUS", "COMET"]
  expect tab.count(css(".empty-place")) == 5
}

test "a snip can be made from the keyboard" {
  tab = open_game()
  choose_cut(tab, "PLAN|ET")
  expect tab.is_focused("Stump")
  tab.type("Stump", "plank")
  tab.press("enter")
  expect tab.is_focused("Loose piece")
  tab.type("Loose piece", "Comet")
  tab.press("enter")
  expect animals(tab)[2] == "COMET" and tab.is_focused(css(".arm", text: "PLANK"))
}

test "scissors show only where both parts have another completion" {
  tab = open_game()
  tab.click(css(".arm", text: "PLANET"))

  // No other word ends in LANET or goes on from PLANE. CASTANET ends in ANET.
  expect tab.count(css(".scissors")) == 3
  expect ["PL", "PLA", "PLAN"].all(stump => tab.is_visible("Snip after {stump}"))
}

test "another cut starts with empty fields, and the same cut keeps them" {
  tab = open_game()
  choose_cut(tab, "PLAN|ET")
  tab.type("Stump", "k")
  tab.click("Snip after PLAN")
  expect tab.value("Stump") == "k"
  tab.click("Snip after PLA")
  expect tab.value("Stump") == ""
}

test "an arm asks where to snip, and a second click puts it down" {
  tab = open_game()
  tab.click("PLANET")
  expect tab.texts(css(".cutter > p"))
    == ["Choose where to snip. Scissors show wherever both parts can grow into something new."]
  tab.click("PLANET")
  expect tab.count(css(".cutter")) == 0
}

test "Cancel gives the focus back to the arm, and forgets what was typed" {
  tab = open_game()
  choose_cut(tab, "PLAN|ET")
  tab.type("Stump", "k")
  tab.click("Cancel")
  expect tab.count(css(".cutter")) == 0 and tab.is_focused("PLANET")
  choose_cut(tab, "PLAN|ET")
  expect tab.value("Stump") == ""
}

test "the words that fit are counted, and can be peeked at" {
  tab = open_game()
  choose_cut(tab, "PLAN|ET")
  expect tab.texts(css(".stump .tally")) == ["8 words fit"]
  tab.click("Peek at words for the stump")
  expect tab.texts(css(".peek .arm"))
    == ["PLANE", "PLANK", "PLANT", "PLANAR", "PLANNER", "PLANTER", "PLANKTON", "PLANTAIN"]
  tab.click("PLANKTON")
  expect tab.value("Stump") == "kton"

  expect tab.texts(css(".piece mark")) == ["4 wanted"]
  tab.click("Peek at words for the piece")
  expect tab.texts(css(".peek .wanted")) == ["COMET", "ROCKET", "SUNSET", "MOONSET"]
  tab.click("COMET")
  expect tab.value("Loose piece") == "com" and tab.is_visible("COMET is wanted!")
}

test "Peek lists thirty words, the wanted and the shortest first, and counts the rest" {
  tab = open_game()
  choose_cut(tab, "PLAN|ET")
  expect tab.texts(css(".piece .tally")) == ["218 words fit, 4 wanted"]
  tab.click("Peek at words for the piece")
  listed = tab.texts(css(".peek .arm"))
  expect listed.size == 30 and listed.last() == "CADET"
  expect listed[..6] == ["COMET", "ROCKET", "SUNSET", "MOONSET", "BET", "GET"]
  expect tab.texts(css(".peek > :last-child")) == ["and 188 more"]
}

test "BANANA is a tree, and NUT is a fruit or vegetable" {
  set_time_limit(120s)
  tab = open_game()
  open_pool(tab, "Stepping stones")
  snip(tab, "BLAN|KET", "d", "mar")
  choose_cut(tab, "B|LAND")
  tab.type("Stump", "anana")
  expect tab.texts(css(".stump .verdict")) == ["BANANA is wanted!"]

  open_pool(tab, "Tight squeeze")
  snip(tab, "PAR|ROT", "t", "car")
  tab.click("Join Purple to Red")
  choose_cut(tab, "PAR|T")
  tab.type("Loose piece", "nu")
  expect tab.texts(css(".piece .verdict")) == ["NUT is wanted!"]
}

test "a word that's been taken out of the list can't be grown, and Peek doesn't offer it" {
  set_time_limit(120s)
  tab = open_game()
  choose_cut(tab, "C|ANDLE")
  tab.type("Stump", "hink")
  expect tab.texts(css(".stump .verdict")) == ["CHINK isn't in the word list."]
  tab.type("Stump", "hin")
  tab.type("Loose piece", "h")
  tab.click("Grow both")
  tab.click("Release Blue")
  choose_cut(tab, "CHI|N")
  tab.click("Peek at words for the stump")
  listed = tab.texts(css(".peek .arm"))
  expect listed.has("CHINA") and listed.has("CHIRP") and not listed.has("CHINK")
}

test "a full pool offers no cuts" {
  tab = open_game()
  snip(tab, "PLAN|ET", "k", "com")
  tab.click("PICNIC")
  expect tab.count(css(".scissors")) == 0
  expect tab.has_text(css(".cutter"), "There's no room for a loose piece.")
}

test "a word that can't be cut has no scissors, and says why" {
  tab = open_game()
  open_pool(tab, "Tough shell")
  tab.click("OYSTER")
  expect tab.count(css(".scissors")) == 0
  expect tab.has_text(css(".cutter"), "This word can't be cut.")
}

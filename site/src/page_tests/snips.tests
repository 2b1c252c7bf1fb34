// Choosing a cut, peeking at its words, and how long a half-typed snip lasts.
import test_tabs { css, role }
import ./player { animals, choose_cut, grow_comet, open_game, open_pool, snip }

with test_tabs

test "a snip regrows the stump in place, and the piece on a new starfish" {
  tab = open_game()
  snip(tab, "PLAN|ET", "k", "com")
  expect animals(tab) == ["PICNIC PLANK SPADE CANDLE SHELL", "MOON STAR ORBIT VENUS", "COMET"]
  expect tab.texts(css(".arm.wanted")) == ["MOON", "STAR", "ORBIT", "VENUS", "COMET"]
  expect tab.count(css(".empty-place")) == 5
}

test "a snip can be made from the keyboard" {
  tab = open_game()
  choose_cut(tab, "PLAN|ET")
  expect tab.is_focused("Stump")
  tab.type("Stump", "plank")
  tab.press("enter")
  expect tab.is_focused("Loose piece")
  tab.type("Loose piece", "Comet")
  tab.press("enter")
  expect animals(tab)[2] == "COMET" and tab.is_focused(css(".arm", text: "PLANK"))
}

test "scissors show only where both parts have another completion" {
  tab = open_game()
  tab.click(css(".arm", text: "PLANET"))

  // No other word ends in LANET or goes on from PLANE. CASTANET ends in ANET.
  expect tab.count(css(".scissors")) == 3
  expect ["PL", "PLA", "PLAN"].all(stump => tab.is_visible("Snip after {stump}"))
}

test "another cut starts with empty fields, and the same cut keeps them" {
  tab = open_game()
  choose_cut(tab, "PLAN|ET")
  tab.type("Stump", "k")
  tab.click("Snip after PLAN")
  expect tab.value("Stump") == "k"
  tab.click("Snip after PLA")
  expect tab.value("Stump") == ""
}

test "an arm asks where to snip, and a second click puts it down" {
  tab = open_game()
  tab.click("PLANET")
  expect tab.texts(css(".cutter > p"))
    == ["Choose where to snip. Scissors show wherever both parts can grow into something new."]
  tab.click("PLANET")
  expect tab.count(css(".cutter")) == 0
}

test "Cancel gives the focus back to the arm, and forgets what was typed" {
  tab = open_game()
  choose_cut(tab, "PLAN|ET")
  tab.type("Stump", "k")
  tab.click("Cancel")
  expect tab.count(css(".cutter")) == 0 and tab.is_focused("PLANET")
  choose_cut(tab, "PLAN|ET")
  expect tab.value("Stump") == ""
}

test "the words that fit are counted, and can be peeked at" {
  tab = open_game()
  choose_cut(tab, "PLAN|ET")
  expect tab.texts(css(".stump .tally")) == ["8 words fit"]
  tab.click("Peek at words for the stump")
  expect tab.texts(css(".peek .arm"))
    == ["PLANE", "PLANK", "PLANT", "PLANAR", "PLANNER", "PLANTER", "PLANKTON", "PLANTAIN"]
  tab.click("PLANKTON")
  expect tab.value("Stump") == "kton"

  expect tab.texts(css(".piece mark")) == ["4 wanted"]
  tab.click("Peek at words for the piece")
  expect tab.texts(css(".peek .wanted")) == ["COMET", "ROCKET", "SUNSET", "MOONSET"]
  tab.click("COMET")
  expect tab.value("Loose piece") == "com" and tab.is_visible("COMET is wanted!")
}

test "Peek lists thirty words, the wanted and the shortest first, and counts the rest" {
  tab = open_game()
  choose_cut(tab, "PLAN|ET")
  expect tab.texts(css(".piece .tally")) == ["218 words fit, 4 wanted"]
  tab.click("Peek at words for the piece")
  listed = tab.texts(css(".peek .arm"))
  expect listed.size == 30 and listed.last() == "CADET"
  expect listed[..6] == ["COMET", "ROCKET", "SUNSET", "MOONSET", "BET", "GET"]
  expect tab.texts(css(".peek > :last-child")) == ["and 188 more"]
}

test "a full pool offers no cuts" {
  tab = open_game()
  grow_comet(tab)
  tab.click("PICNIC")
  expect tab.count(css(".scissors")) == 0
  expect tab.has_text(css(".cutter"), "There's no room for a loose piece.")
}

test "a word that can't be cut has no scissors, and says why" {
  tab = open_game()
  open_pool(tab, "Tough shell")
  tab.click("OYSTER")
  expect tab.count(css(".scissors")) == 0
  expect tab.has_text(css(".cutter"), "This word can't be cut.")
}

test "another move drops a half-typed snip" {
  tab = open_game()
  choose_cut(tab, "PLAN|ET")
  tab.type("Stump", "k")
  tab.click("Release Purple")
  expect tab.count(css(".cutter")) == 0 and animals(tab)[0] == "PICNIC PLANET SPADE CANDLE SHELL"
}

test "a half-typed snip doesn't follow the player to another pool, or past Undo" {
  set_time_limit(120s)
  tab = open_game()
  choose_cut(tab, "PLAN|ET")
  open_pool(tab, "Two for one")
  expect tab.count(css(".cutter")) == 0
  snip(tab, "WAL|LET", "rus", "pig")
  choose_cut(tab, "PIG|LET")
  expect tab.count(css(".cutter")) == 1
  tab.click("Undo")
  expect tab.count(css(".cutter")) == 0
}

test "closing the help with Escape leaves a half-typed snip alone" {
  tab = open_game()
  choose_cut(tab, "PLAN|ET")
  tab.type("Stump", "k")
  tab.click("How to play")
  expect tab.has_text(role(:dialog), "Every arm is a word.")
  tab.press("escape")
  expect tab.count(role(:dialog)) == 0 and tab.value("Stump") == "k"
}

test "choosing the pool that's already open leaves a half-typed snip alone" {
  set_time_limit(120s)
  tab = open_game()
  choose_cut(tab, "PLAN|ET")
  tab.type("Stump", "k")
  open_pool(tab, "First snip")
  expect tab.count(css(".cutter")) == 1 and tab.value("Stump") == "k"
}

test "any use of the header that keeps to this pool, in either tab, leaves a half-typed snip alone" {
  set_time_limit(240s)
  (tab, other) = (open_game(), open_game())
  choose_cut(tab, "PLAN|ET")
  tab.type("Stump", "k")
  for window in [other, tab] {
    for control in [
      "Sound",
      "How to play",
      "Close",
      "Pools",
      "Close",
      "Pools",
      css(".pools [aria-current=true]"),
    ] {
      window.click(control)
      expect (control, tab.count(css(".cutter"))) == (control, 1)
    }
  }

  expect tab.value("Stump") == "k"
}

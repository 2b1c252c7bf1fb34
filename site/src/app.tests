import test_tabs { css, role }
import ./player { animals, choose_cut, open_game, open_pool, snip }

with test_tabs

test "a game outlasts a reload and a visit to another pool" {
  tab = open_game()
  snip(tab, "PLAN|ET", "k", "com")
  open_pool(tab, "Two for one")
  tab.reload()
  expect animals(tab) == ["OTTER WALLET ZEBRA HORSE", "", ""]
  open_pool(tab, "First snip")
  expect animals(tab)[2] == "COMET"
  tab.click("Undo")
  expect animals(tab)[0] == "PICNIC PLANET SPADE CANDLE SHELL"
}

test "a win is recorded, a worse one doesn't replace it, and the next pool follows" {
  tab = open_game()
  snip(tab, "PLAN|ET", "k", "com")
  tab.click("Join Blue to Purple")
  tab.click("Start over")
  snip(tab, "CAND|LE", "y", "app")
  tab.click("Release Blue")
  snip(tab, "PLAN|ET", "k", "rock")
  tab.click("Join Blue to Purple")
  tab.click("Next pool")
  expect tab.is_visible("The pool wants five mammals")
  tab.click("Pools")
  expect tab.texts(css(".pools button", showing: "First snip"))
    == ["First snip Five space words Best 1, par 1"]
  expect tab.texts(css(".pools [aria-current=true]")) == ["Two for one Five mammals Par 1"]
  expect tab.count(role(:img, "3 of 3 pearls")) == 1
}

test "a move in another tab shows here, and drops the snip that was being typed" {
  (tab, other) = (open_game(), open_game())
  choose_cut(tab, "PLAN|ET")
  snip(other, "PLAN|ET", "t", "rock")
  expect animals(tab) == ["PICNIC PLANT SPADE CANDLE SHELL", "MOON STAR ORBIT VENUS", "ROCKET"]
  expect tab.count(css(".cutter")) == 0
}

test "a saved move that breaks the rules is left out" {
  tab = open_game()
  snip(tab, "PLAN|ET", "k", "com")
  saved = tab.stored(:local, "logbook") else panic("nothing was saved")
  tab.store(:local, "logbook", saved.replace("comet", "earth"))
  tab.reload()
  expect animals(tab) == ["PICNIC PLANET SPADE CANDLE SHELL", "MOON STAR ORBIT VENUS", ""]
}

test "the game goes on when storage is full" {
  tab = open_game()
  tab.set_storage_full(true)
  snip(tab, "PLAN|ET", "k", "com")
  tab.click("Join Blue to Purple")
  expect tab.is_visible("You took 1 snip, right on par.")
}

test "today's tide has its own pool, which outlasts a reload" {
  tab = open_game()
  open_pool(tab, "Today's tide")
  arms = animals(tab)
  expect tab.texts(css(".eyebrow")) == ["The tide of 2027-03-01"]
  expect tab.count(css(".arm")) == 3 and tab.count(css(".wanted")) == 0
  tab.reload()
  expect animals(tab) == arms
}

test "the sound can be turned off, and stays off" {
  tab = open_game()
  expect tab.attribute("Sound", "aria-pressed") == "true"
  tab.click("Sound")
  tab.reload()
  expect tab.attribute("Sound", "aria-pressed") == "false"
}

test "closing the help with Escape leaves a half-typed snip alone" {
  tab = open_game()
  choose_cut(tab, "PLAN|ET")
  tab.type("Stump", "k")
  tab.click("How to play")
  expect tab.has_text(role(:dialog), "Every arm is a word.")
  tab.press("escape")
  expect tab.count(role(:dialog)) == 0 and tab.value("Stump") == "k"
}

test "it fits a small phone, with the pool in sight while a word is typed" {
  tab = open_game()
  tab.resize(340, 640)
  open_pool(tab, "Solo")
  choose_cut(tab, "TRE|ASURE")
  expect not tab.overflows_horizontally(css("html, .panel"))
  pool = tab.bounding_box(css("#pool"))
  expect pool.y >= 0.0 and pool.height > 220.0 and not pool.overlaps(tab.bounding_box("Stump"))
}

test "random use doesn't break it" {
  set_time_limit(240s)
  open_game().run_random_steps(60)
}

// Games played by the panel's buttons: their moves, figures and wins.
import test_tabs { css, role }
import ./player {
  animals, choose_cut, figures, first_animals, follow_hints, grow_comet, open_game, open_pool, snip,
  type_both, verdicts, waste_a_snip, win_first_snip, with_comet,
}

with test_tabs

test "the README's first game goes as it says" {
  tab = open_game()
  expect tab.is_visible("The pool wants five space words") and animals(tab) == first_animals
  choose_cut(tab, "PLAN|ET")
  type_both(tab, "k", "com")
  expect verdicts(tab) == ["PLANK will grow, but it isn't wanted.", "COMET is wanted!"]
  tab.click("Grow both")
  expect animals(tab) == with_comet
  tab.click(css(".species-blue button", text: "Join Purple"))
  expect tab.is_visible("You took 1 snip, right on par.")
  expect tab.is_visible(role(:img, "3 of 3 pearls"))
}

test "the first pool is won by a snip and a join" {
  tab = open_game()
  expect tab.is_visible("The pool wants five space words")
  expect figures(tab) == ["4 of 5 on one starfish", "0 snips · par 1"]
  expect tab.count(css(".pips .lit")) == 4
  grow_comet(tab)
  expect tab.texts(css(".notice")) == ["Join Blue to Purple, and the pool has its five."]
  expect not tab.is_visible("Join Blue to Red")
  tab.click("Join Blue to Purple")
  expect animals(tab)[1..] == ["MOON STAR ORBIT VENUS COMET", ""]
  expect figures(tab) == ["5 of 5 on one starfish", "1 snip · par 1"]
  expect tab.is_visible("You took 1 snip, right on par.")
    and tab.is_visible(role(:img, "3 of 3 pearls"))
  expect tab.is_disabled("COMET") and not tab.is_visible("Release Red")
}

test "twins on one starfish count once" {
  tab = open_game()
  snip(tab, "PLAN|ET", "k", "rock")
  tab.click("Release Red")
  choose_cut(tab, "ORBI|T")
  tab.type("Stump", "ter")
  tab.type("Loose piece", "rocke")
  expect tab.texts(css(".verdict"))
    == ["ORBITER is wanted!", "ROCKET is wanted, but twins count only once."]
  tab.click("Grow both")
  tab.click("Join Blue to Red")
  expect tab.texts(css(".species-red .arm")) == ["ROCKET", "ROCKET (twin)"]
  expect tab.count(css(".species-red .wanted")) == 1
}

test "a longer way round earns fewer pearls" {
  tab = open_game()
  waste_a_snip(tab)
  win_first_snip(tab)
  expect tab.is_visible("You took 2 snips, 1 over par.")
    and tab.is_visible(role(:img, "2 of 3 pearls"))
}

test "the last starfish can't be released" {
  tab = open_game()
  expect tab.is_visible("Release Red")
  tab.click("Release Purple")
  expect figures(tab)[0] == "1 of 5 on one starfish"
  expect not tab.is_visible("Release Red")
  expect tab.texts(css(".notice")) == ["Choose an arm to snip. Gold arms are already wanted."]
}

test "a snip can win, and the keyboard goes on to the next pool" {
  tab = open_game()
  open_pool(tab, "Two for one")
  snip(tab, "OT|TER", "her", "hams")
  tab.click("Join Purple to Red")
  snip(tab, "WAL|LET", "rus", "out")
  tab.click("Release Purple")
  expect figures(tab) == ["4 of 5 on one starfish", "2 snips · par 1"]
  snip(tab, "O|THER", "rca", "mo")
  expect tab.is_visible("You took 3 snips, 2 over par.") and tab.is_focused("Next pool")
}

test "the last pool's win leads to the list of pools" {
  set_time_limit(120s)
  tab = open_game()
  open_pool(tab, "Low tide")
  expect follow_hints(tab) == "You took 5 snips, right on par."
  expect tab.texts(css(".victory button")) == ["Choose another pool"]
  expect tab.is_focused("Choose another pool")
  tab.press("enter")
  expect tab.is_visible("Choose a pool")
}

test "random use doesn't break the page" {
  set_time_limit(240s)
  open_game().run_random_steps(60)
}

import test_tabs { css, role }
import ./page_tests/player {
  animals, choose_cut, open_game, open_pool, open_saved_game, saved_text, snip,
}

with test_tabs

test "a saved game that grew a word that's no longer listed stops before that move" {
  set_time_limit(120s)
  tab = open_game()
  tab.click("Release Purple")
  snip(tab, "C|ANDLE", "hin", "h")
  tab.click("Release Purple")
  tab.store(:local, "logbook", saved_text(tab).replace(`"chin"`, `"chink"`))
  tab.reload()
  expect animals(tab) == ["PICNIC PLANET SPADE CANDLE SHELL", "", ""]
}

test "a half-typed snip doesn't follow the player to another pool, or past Undo" {
  set_time_limit(120s)
  tab = open_game()
  choose_cut(tab, "PLAN|ET")
  open_pool(tab, "Two for one")
  expect tab.count(css(".cutter")) == 0
  snip(tab, "WAL|LET", "rus", "pig")
  choose_cut(tab, "PIG|LET")
  expect tab.count(css(".cutter")) == 1
  tab.click("Undo")
  expect tab.count(css(".cutter")) == 0
}

test "today's tide has its own pool, which outlasts a reload" {
  tab = open_game()
  open_pool(tab, "Today's tide")
  arms = animals(tab)
  expect tab.texts(css(".eyebrow")) == ["The tide of 2027-03-01"]
  expect tab.count(css(".arm")) == 3 and tab.count(css(".wanted")) == 0
  tab.reload()
  expect animals(tab) == arms
}

test "a word that was added after a day was drawn is wanted in its pool" {
  set_time_limit(120s)
  tab = open_game()
  open_pool(tab, "Today's tide")
  expect animals(tab)[0] == "PEACOCK APRON TANGO"
  choose_cut(tab, "TAN|GO")
  tab.type("Loose piece", "man")
  expect tab.texts(css(".piece .verdict")) == ["MANGO is wanted!"]
}

test "if it's one of the day's arms, it's gold from the start, and par is still 3" {
  set_time_limit(120s)
  tab = open_saved_game(`{"current":"daily-2027-01-12"}`)
  expect tab.is_visible("The pool wants five trees, herbs or flowers")
  expect animals(tab)[0] == "CYCLE MANGO WAGON" and tab.texts(css(".arm.wanted")) == ["MANGO"]
  expect tab.texts(css("#progress, #snips")) == ["1 of 5 on one starfish", "0 snips · par 3"]
}

test "an arm that's gold from the start lets a tide be won under par" {
  set_time_limit(120s)
  tab = open_saved_game(`{"current":"daily-2027-01-12"}`)
  snip(tab, "CYC|LE", "lamen", "app")
  tab.click("Join Purple to Red")
  snip(tab, "WA|GON", "lnut", "tarra")
  tab.click("Join Purple to Red")
  expect tab.is_visible("You took 2 snips, which beats par!")
  expect tab.is_visible(role(:img, "3 of 3 pearls")) and tab.is_visible("Streak 0, longest 0")
  expect saved_text(tab).contains(`"best":{},"late_best":{"daily-2027-01-12":2}`)
}

test "the sound can be turned off, and stays off" {
  tab = open_game()
  expect tab.attribute("Sound", "aria-pressed") == "true"
  tab.click("Sound")
  tab.reload()
  expect tab.attribute("Sound", "aria-pressed") == "false"
}

test "closing the help with Escape leaves a half-typed snip alone" {
  tab = open_game()
  choose_cut(tab, "PLAN|ET")
  tab.type("Stump", "k")
  tab.click("How to play")
  expect tab.has_text(role(:dialog), "Every arm is a word.")
  tab.press("escape")
  expect tab.count(role(:dialog)) == 0 and tab.value("Stump") == "k"
}

test "choosing the pool that's already open leaves a half-typed snip alone" {
  set_time_limit(120s)
  tab = open_game()
  choose_cut(tab, "PLAN|ET")
  tab.type("Stump", "k")
  open_pool(tab, "First snip")
  expect tab.count(css(".cutter")) == 1 and tab.value("Stump") == "k"
}

test "so does any use of the header, in either tab, that keeps to this pool" {
  set_time_limit(240s)
  (tab, other) = (open_game(), open_game())
  choose_cut(tab, "PLAN|ET")
  tab.type("Stump", "k")
  for window in [other, tab] {
    for control in [
      "Sound",
      "How to play",
      "Close",
      "Pools",
      "Close",
      "Pools",
      css(".pools [aria-current=true]"),
    ] {
      window.click(control)
      expect (control, tab.count(css(".cutter"))) == (control, 1)
    }
  }

  expect tab.value("Stump") == "k"
}

test "random use doesn't break it" {
  set_time_limit(240s)
  open_game().run_random_steps(60)
}

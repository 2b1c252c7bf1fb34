// Words that have been added to the lists, or taken out, since the pools were made.
import test_tabs { css, role }
import ./player { animals, choose_cut, open_game, open_pool, open_saved_game, saved_text, snip }

with test_tabs

test "BANANA is a tree, and NUT is a fruit or vegetable" {
  set_time_limit(120s)
  tab = open_game()
  open_pool(tab, "Stepping stones")
  snip(tab, "BLAN|KET", "d", "mar")
  choose_cut(tab, "B|LAND")
  tab.type("Stump", "anana")
  expect tab.texts(css(".stump .verdict")) == ["BANANA is wanted!"]

  open_pool(tab, "Tight squeeze")
  snip(tab, "PAR|ROT", "t", "car")
  tab.click("Join Purple to Red")
  choose_cut(tab, "PAR|T")
  tab.type("Loose piece", "nu")
  expect tab.texts(css(".piece .verdict")) == ["NUT is wanted!"]
}

test "a word that was added after a day was drawn is wanted in its pool" {
  set_time_limit(120s)
  tab = open_game()
  open_pool(tab, "Today's tide")
  expect animals(tab)[0] == "PEACOCK APRON TANGO"
  choose_cut(tab, "TAN|GO")
  tab.type("Loose piece", "man")
  expect tab.texts(css(".piece .verdict")) == ["MANGO is wanted!"]
}

test "an added word that's one of a day's arms is gold from the start, and par is still 3" {
  set_time_limit(120s)
  tab = open_saved_game(`{"current":"daily-2027-01-12"}`)
  expect tab.is_visible("The pool wants five trees, herbs or flowers")
  expect animals(tab)[0] == "CYCLE MANGO WAGON" and tab.texts(css(".arm.wanted")) == ["MANGO"]
  expect tab.texts(css("#progress, #snips")) == ["1 of 5 on one starfish", "0 snips · par 3"]
}

test "an arm that's gold from the start lets a tide be won under par" {
  set_time_limit(120s)
  tab = open_saved_game(`{"current":"daily-2027-01-12"}`)
  snip(tab, "CYC|LE", "lamen", "app")
  tab.click("Join Purple to Red")
  snip(tab, "WA|GON", "lnut", "tarra")
  tab.click("Join Purple to Red")
  expect tab.is_visible("You took 2 snips, which beats par!")
  expect tab.is_visible(role(:img, "3 of 3 pearls")) and tab.is_visible("Streak 0, longest 0")
  expect saved_text(tab).contains(`"best":{},"late_best":{"daily-2027-01-12":2}`)
}

test "a word that's been taken out of the list can't be grown, and Peek doesn't offer it" {
  set_time_limit(120s)
  tab = open_game()
  choose_cut(tab, "C|ANDLE")
  tab.type("Stump", "hink")
  expect tab.texts(css(".stump .verdict")) == ["CHINK isn't in the word list."]
  tab.type("Stump", "hin")
  tab.type("Loose piece", "h")
  tab.click("Grow both")
  tab.click("Release Blue")
  choose_cut(tab, "CHI|N")
  tab.click("Peek at words for the stump")
  listed = tab.texts(css(".peek .arm"))
  expect listed.has("CHINA") and listed.has("CHIRP") and not listed.has("CHINK")
}

test "a saved game that grew a word that's no longer listed stops before that move" {
  set_time_limit(120s)
  tab = open_game()
  tab.click("Release Purple")
  snip(tab, "C|ANDLE", "hin", "h")
  tab.click("Release Purple")
  tab.store(:local, "logbook", saved_text(tab).replace(`"chin"`, `"chink"`))
  tab.reload()
  expect animals(tab) == ["PICNIC PLANET SPADE CANDLE SHELL", "", ""]
}

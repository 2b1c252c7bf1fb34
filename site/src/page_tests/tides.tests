// Each day's two pools, and going from one to the other.
import test_tabs { css }
import ./player {
  animals, follow_hints, follow_one_hint, open_game, open_late_in_los_angeles, open_pool,
  open_saved_game, stay_away, streak_in_win, win_march_1,
}

with test_tabs

test "today's tide has its own pool, which outlasts a reload" {
  tab = open_game()
  open_pool(tab, "Today's tide")
  arms = animals(tab)
  expect tab.texts(css(".eyebrow")) == ["The tide of 2027-03-01"]
  expect tab.count(css(".arm")) == 3 and tab.count(css(".wanted")) == 0
  tab.reload()
  expect animals(tab) == arms
}

test "the list of pools follows the date while it's open" {
  set_time_limit(120s)
  tab = open_late_in_los_angeles()
  tab.click("Pools")
  expect tab.has_text(css(".tide", showing: "Today's tide"), "trees, herbs or flowers")
  stay_away(tab, 2m)
  expect tab.has_text(css(".tide", showing: "Today's tide"), "things that live in the sea")
}

test "today's deep tide is won by the hints with a stepping stone, and has its own moves and record" {
  set_time_limit(240s)
  tab = open_game()
  open_pool(tab, "Today's deep tide")
  expect tab.texts(css(".eyebrow")) == ["The deep tide of 2027-03-01"]
  expect tab.is_visible("The pool wants five trees, herbs or flowers")
  expect tab.texts(css("#progress, #snips")) == ["0 of 5 on one starfish", "0 snips · par 4"]
  expect animals(tab) == ["FLUTE MARLIN", "", ""] and tab.count(css(".vacancy")) == 1
  expect tab.has_text(css(".notice"), "stepping stone")
  follow_one_hint(tab)
  follow_one_hint(tab)
  expect animals(tab)[0] == "FLAX MARLIN LUTE" and tab.texts(css(".arm.wanted")) == ["FLAX"]
  tab.reload()
  follow_one_hint(tab)
  expect animals(tab) == ["FLAX MARLIN LUPIN", "MESQUITE", ""]
  expect follow_hints(tab) == "You took 4 snips, right on par."
  expect streak_in_win(tab) == "Streak 1, longest 1" and not tab.is_visible("Go deeper")
  tab.click("Choose another pool")
  expect tab.texts(css(".tide span small")) == ["Par 3", "Best 4, par 4"]
  tab.click(css(".tide", showing: "Today's tide"))
  expect animals(tab) == ["PEACOCK APRON TANGO", "", ""] and tab.is_disabled("Undo")
}

test "an ordinary tide's win leads to its own date's deep tide, even after midnight" {
  set_time_limit(120s)
  tab = open_late_in_los_angeles()
  win_march_1(tab)
  stay_away(tab, 3m)
  expect tab.is_focused("Go deeper") and tab.is_visible("Choose another pool")
  tab.press("enter")
  expect tab.texts(css(".eyebrow")) == ["The deep tide of 2027-03-01"]
}

test "a tide whose date is still to come can be won, but doesn't count or lead deeper" {
  set_time_limit(120s)
  tab = open_saved_game(`{"current":"daily-2027-03-02"}`)
  expect follow_hints(tab) == "You took 3 snips, right on par."
  expect streak_in_win(tab) == "Streak 0, longest 0" and not tab.is_visible("Go deeper")
}

test "a tide from before the calendar can be won, but doesn't lead deeper" {
  set_time_limit(120s)
  tab = open_saved_game(`{"current":"daily-2025-12-31"}`)
  expect animals(tab)[0] == "DIPPER PERIGEE ROVER"
  expect follow_hints(tab) == "You took 3 snips, right on par."
  expect tab.texts(css(".victory button")) == ["Choose another pool"]
}

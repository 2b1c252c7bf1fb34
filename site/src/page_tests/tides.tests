// The days' pools and the streak, as the page shows them.
import test_tabs { css, role }
import ./player {
  animals, begin_march_1, finish_march_1, follow_hints, follow_one_hint, open_game,
  open_late_in_los_angeles, open_pool, open_saved_game, saved_text, snip, stay_away,
  streak_in_pools, streak_in_win, win_march_1,
}

with test_tabs

test "a win just before local midnight counts" {
  set_time_limit(120s)
  tab = open_late_in_los_angeles()
  begin_march_1(tab)
  stay_away(tab, 1m)
  finish_march_1(tab)
  expect streak_in_win(tab) == "Streak 1, longest 1"
}

test "one just after it earns only its pearls, and the next tide comes with no reload" {
  set_time_limit(120s)
  tab = open_late_in_los_angeles()
  begin_march_1(tab)
  stay_away(tab, 3m)
  finish_march_1(tab)
  expect tab.is_visible(role(:img, "3 of 3 pearls")) and streak_in_win(tab) == "Streak 0, longest 0"
  open_pool(tab, "Today's tide")
  expect animals(tab)[0] == "PEPPER ROVER STILT"
}

test "the list of pools follows the date while it's open" {
  set_time_limit(120s)
  tab = open_late_in_los_angeles()
  tab.click("Pools")
  expect tab.has_text(css(".daily", showing: "Today's tide"), "trees, herbs or flowers")
  stay_away(tab, 2m)
  expect tab.has_text(css(".daily", showing: "Today's tide"), "things that live in the sea")
}

test "Undo that brings back a win doesn't make its day count, but the winning move does" {
  set_time_limit(120s)
  tab = open_game()
  open_pool(tab, "Today's tide")
  win_march_1(tab)
  tab.store(:local, "logbook", saved_text(tab).replace(`{"daily-2027-03-01":3}`, `{}`))
  tab.click("Start over")
  tab.click("Undo")
  expect streak_in_win(tab) == "Streak 0, longest 0"
  tab.click("Undo")
  finish_march_1(tab)
  expect streak_in_win(tab) == "Streak 1, longest 1"
}

test "one of the twelve pools doesn't count, and its win shows no streak" {
  set_time_limit(120s)
  tab = open_game()
  snip(tab, "PLAN|ET", "k", "com")
  tab.click("Join Blue to Purple")
  expect tab.is_visible("The pool has its five") and streak_in_win(tab) == ""
  expect streak_in_pools(tab) == "Streak 0, longest 0"
}

test "today's deep tide is won by the hints with a stepping stone, and has its own moves and record" {
  set_time_limit(240s)
  tab = open_game()
  open_pool(tab, "Today's deep tide")
  expect tab.texts(css(".eyebrow")) == ["The deep tide of 2027-03-01"]
  expect tab.is_visible("The pool wants five trees, herbs or flowers")
  expect tab.texts(css("#progress, #snips")) == ["0 of 5 on one starfish", "0 snips · par 4"]
  expect animals(tab) == ["FLUTE MARLIN", "", ""] and tab.count(css(".vacancy")) == 1
  expect tab.has_text(css(".notice"), "stepping stone")
  follow_one_hint(tab)
  follow_one_hint(tab)
  expect animals(tab)[0] == "FLAX MARLIN LUTE" and tab.texts(css(".arm.wanted")) == ["FLAX"]
  tab.reload()
  follow_one_hint(tab)
  expect animals(tab) == ["FLAX MARLIN LUPIN", "MESQUITE", ""]
  expect follow_hints(tab) == "You took 4 snips, right on par."
  expect streak_in_win(tab) == "Streak 1, longest 1" and not tab.is_visible("Go deeper")
  tab.click("Choose another pool")
  expect tab.texts(css(".daily span small")) == ["Par 3", "Best 4, par 4"]
  tab.click(css(".daily", showing: "Today's tide"))
  expect animals(tab) == ["PEACOCK APRON TANGO", "", ""] and tab.is_disabled("Undo")
}

test "an ordinary tide's win leads to its own date's deep tide, even after midnight" {
  set_time_limit(120s)
  tab = open_late_in_los_angeles()
  win_march_1(tab)
  stay_away(tab, 3m)
  expect tab.is_focused("Go deeper") and tab.is_visible("Choose another pool")
  tab.press("enter")
  expect tab.texts(css(".eyebrow")) == ["The deep tide of 2027-03-01"]
}

test "but not if that date is still to come" {
  set_time_limit(120s)
  tab = open_saved_game(`{"current":"daily-2027-03-02"}`)
  expect follow_hints(tab) == "You took 3 snips, right on par."
  expect streak_in_win(tab) == "Streak 0, longest 0" and not tab.is_visible("Go deeper")
}

test "a tide from before the calendar can be won, but doesn't lead deeper" {
  set_time_limit(120s)
  tab = open_saved_game(`{"current":"daily-2025-12-31"}`)
  expect animals(tab)[0] == "DIPPER PERIGEE ROVER"
  expect follow_hints(tab) == "You took 3 snips, right on par."
  expect tab.texts(css(".victory button")) == ["Choose another pool"]
}

test "the help explains the calendar, the deep tide and the streak" {
  tab = open_game()
  tab.click("How to play")
  expect tab.texts(css(".help dt")).ends_with(["Calendar", "Deep tide", "Streak"])
}

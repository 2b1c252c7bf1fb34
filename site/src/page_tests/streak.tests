// Which wins make a day count, and the streak that's shown.
import test_tabs { BrowserTab, css, role }
import ./player {
  animals, begin_march_1, day_button, finish_march_1, follow_hints, marks, older_february,
  open_calendar, open_game, open_late_in_los_angeles, open_pool, open_saved_game, saved_text, snip,
  stay_away, streak_in_pools, streak_in_win, win_first_snip, win_march_1,
}

with test_tabs

fn open_day(tab: BrowserTab, day: Str, title: Str) {
  open_calendar(tab)
  tab.click(day_button(day))
  tab.click(css(".tide", showing: title))
}

test "a win just before local midnight counts" {
  set_time_limit(120s)
  tab = open_late_in_los_angeles()
  begin_march_1(tab)
  stay_away(tab, 1m)
  finish_march_1(tab)
  expect streak_in_win(tab) == "Streak 1, longest 1"
}

test "a win just after local midnight earns only its pearls, and the next tide comes with no reload" {
  set_time_limit(120s)
  tab = open_late_in_los_angeles()
  begin_march_1(tab)
  stay_away(tab, 3m)
  finish_march_1(tab)
  expect tab.is_visible(role(:img, "3 of 3 pearls")) and streak_in_win(tab) == "Streak 0, longest 0"
  open_pool(tab, "Today's tide")
  expect animals(tab)[0] == "PEPPER ROVER STILT"
}

test "Undo that brings back a win doesn't make its day count, but the winning move does" {
  set_time_limit(120s)
  tab = open_game()
  open_pool(tab, "Today's tide")
  win_march_1(tab)
  tab.store(:local, "logbook", saved_text(tab).replace(`{"daily-2027-03-01":3}`, `{}`))
  tab.click("Start over")
  tab.click("Undo")
  expect streak_in_win(tab) == "Streak 0, longest 0"
  tab.click("Undo")
  finish_march_1(tab)
  expect streak_in_win(tab) == "Streak 1, longest 1"
}

test "one of the twelve pools doesn't count, and its win shows no streak" {
  set_time_limit(120s)
  tab = open_game()
  win_first_snip(tab)
  expect tab.is_visible("The pool has its five") and streak_in_win(tab) == ""
  expect streak_in_pools(tab) == "Streak 0, longest 0"
}

test "an older save's tide that's won late earns its pearls and leads deeper, but only today's win counts" {
  set_time_limit(240s)
  tab = open_saved_game(older_february.replace("first-snip", "daily-2027-02-28"))
  tab.click("Join Purple to Red")
  snip(tab, "SLE|ET", "d", "j")
  tab.click("Join Purple to Red")
  snip(tab, "PLA|NT", "ne", "pu")
  expect tab.is_visible(role(:img, "3 of 3 pearls")) and streak_in_win(tab) == "Streak 0, longest 3"
  tab.reload()
  expect streak_in_pools(tab) == "Streak 0, longest 3"
  tab.click("Go deeper")
  expect tab.texts(css(".eyebrow")) == ["The deep tide of 2027-02-28"]
  expect tab.is_visible("The pool wants five vehicles or boats")
  open_calendar(tab)
  expect marks(tab, "February 28") == ["tide 3 of 3 pearls", "deep tide 0 of 3 pearls"]
  tab.click("Close")
  open_pool(tab, "Today's tide")
  win_march_1(tab)
  expect streak_in_win(tab) == "Streak 1, longest 3"
}

test "nothing takes a counted day away, or makes up for a missed one" {
  set_time_limit(240s)
  other = open_game()
  tab = open_saved_game(`{"best":{"daily-2027-02-26":3,"daily-2027-02-27":4,"daily-2027-02-28":3}}`)
  expect streak_in_pools(tab) == "Streak 3, longest 3"
  open_pool(tab, "Today's tide")
  win_march_1(tab)
  expect [streak_in_win(tab), streak_in_win(other)] == ["Streak 4, longest 4"; 2]
  other.close()
  for button in ["Undo", "Start over"] {
    tab.click(button)
    expect streak_in_pools(tab) == "Streak 4, longest 4"
  }

  tab.reload()
  open_pool(tab, "Today's deep tide")
  expect follow_hints(tab) == "You took 4 snips, right on par."
  expect streak_in_win(tab) == "Streak 4, longest 4"

  // It's then 00:01 and 23:59 on March 2, and 00:01 on March 3.
  for (time, streak) in [(15h + 1m, 4), (23h + 58m, 4), (2m, 0)] {
    stay_away(tab, time)
    expect streak_in_win(tab) == "Streak {streak}, longest 4"
  }

  open_day(tab, "March 1", "The tide")
  win_march_1(tab)
  open_day(tab, "March 2", "The tide")
  expect follow_hints(tab) == "You took 3 snips, right on par."
  expect streak_in_win(tab) == "Streak 0, longest 4"
}

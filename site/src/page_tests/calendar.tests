// The calendar: its months, its marks, and choosing a day.
import test_tabs { BrowserTab, css, role }
import ./player {
  animals, counted_days, counted_february, day_button, follow_hints, marks, month_shown,
  open_calendar, open_game, open_late_in_los_angeles, open_pool, open_saved_game, snip, stay_away,
  streak_in_pools, streak_in_win, win_march_1,
}

with test_tabs

fn open_days(tab: BrowserTab) -> List<Text> { tab.texts(css(".day:enabled b")) }

fn open_day(tab: BrowserTab, day: Str, title: Str) {
  open_calendar(tab)
  tab.click(day_button(day))
  tab.click(css(".daily", showing: title))
}

const february = `{"current":"first-snip","moves":{"daily-2027-02-28":[{"snip":{"arm":{"berth":0,"place":0},"at":2,"stump_word":"pontoon","piece_word":"rocket"}}]},"best":{"daily-2027-02-24":3,"daily-2027-02-25":5,"daily-2027-02-26":6}}`

test "an older save's days show their pearls, and a stranded game goes on where it was left" {
  set_time_limit(120s)
  tab = open_saved_game(february)
  expect tab.count(role(:alert)) == 0 and streak_in_pools(tab) == "Streak 0, longest 3"
  open_calendar(tab)
  expect month_shown(tab) == "March 2027" and tab.is_disabled("Next month")
  expect open_days(tab) == ["1"] and tab.count(css(".day")) == 31
  expect tab.texts(css(".calendar .streak")) == ["Streak 0, longest 3"]
  tab.click("Previous month")
  expect [24, 25, 26, 27, 28].map(day => marks(tab, "February {day}")[0]) == [
    "tide 3 of 3 pearls", "tide 2 of 3 pearls", "tide 1 of 3 pearls", "tide 0 of 3 pearls",
    "tide begun",
  ]
  expect tab.count(css(".deep .lit, .deep small")) == 0
  tab.click(day_button("February 25"))
  expect tab.texts(css(".daily"))
    == ["The tide Five birds Best 5, par 3", "The deep tide Five birds Par 4"]
  tab.click(day_button("February 28"))
  tab.click(css(".daily", showing: "The tide"))
  expect animals(tab) == ["PONTOON SLEET PLANT", "ROCKET", ""]
  expect tab.texts(css("#snips")) == ["1 snip · par 3"]
  open_calendar(tab)
  expect month_shown(tab) == "February 2027"
}

test "winning it late earns its pearls and leads deeper, but only today's win counts" {
  set_time_limit(240s)
  tab = open_saved_game(february.replace("first-snip", "daily-2027-02-28"))
  tab.click("Join Purple to Red")
  snip(tab, "SLE|ET", "d", "j")
  tab.click("Join Purple to Red")
  snip(tab, "PLA|NT", "ne", "pu")
  expect tab.is_visible(role(:img, "3 of 3 pearls")) and streak_in_win(tab) == "Streak 0, longest 3"
  tab.reload()
  expect streak_in_pools(tab) == "Streak 0, longest 3"
  tab.click("Go deeper")
  expect tab.texts(css(".eyebrow")) == ["The deep tide of 2027-02-28"]
  expect tab.is_visible("The pool wants five vehicles or boats")
  open_calendar(tab)
  expect marks(tab, "February 28") == ["tide 3 of 3 pearls", "deep tide 0 of 3 pearls"]
  tab.click("Close")
  open_pool(tab, "Today's tide")
  win_march_1(tab)
  expect streak_in_win(tab) == "Streak 1, longest 3"
}

test "a deep tide's pearls go by its own par, and a record hides the mark of a new game" {
  set_time_limit(120s)
  tab = open_saved_game(
    `{"moves":{"daily-2027-02-01":[],"deep-2027-02-01":[{"release":0}],"deep-2027-02-02":[{"release":0}]},"best":{"deep-2027-02-02":6},"late_best":{"deep-2027-02-03":4}}`
  )
  open_calendar(tab)
  tab.click("Previous month")
  expect marks(tab, "February 1") == ["tide 0 of 3 pearls", "deep tide begun"]
  expect marks(tab, "February 2")[1] == "deep tide 2 of 3 pearls"
  expect marks(tab, "February 3")[1] == "deep tide 3 of 3 pearls"
}

test "the days that count are marked, and a late win isn't" {
  set_time_limit(120s)
  tab = open_saved_game(counted_february)
  open_calendar(tab)
  expect tab.texts(css(".calendar .streak")) == ["Streak 2, longest 2"] and counted_days(tab) == []
  tab.click("Previous month")
  expect counted_days(tab) == ["24", "25", "27", "28"]
  expect marks(tab, "February 26") == ["tide 3 of 3 pearls", "deep tide 0 of 3 pearls"]

  // The mark is still explained once a day is chosen.
  tab.click(day_button("February 26"))
  expect tab.is_visible(role(:img, "A check mark"))
  expect tab.has_text(css(".legend"), "the day counts toward the streak.")
}

test "a day is marked as soon as another tab wins it" {
  set_time_limit(120s)
  (other, tab) = (open_game(), open_game())
  open_calendar(other)
  expect counted_days(other) == []
  open_pool(tab, "Today's tide")
  win_march_1(tab)
  expect counted_days(other) == ["1"]
}

test "nothing takes a counted day away, or makes up for a missed one" {
  set_time_limit(240s)
  other = open_game()
  tab = open_saved_game(`{"best":{"daily-2027-02-26":3,"daily-2027-02-27":4,"daily-2027-02-28":3}}`)
  expect streak_in_pools(tab) == "Streak 3, longest 3"
  open_pool(tab, "Today's tide")
  win_march_1(tab)
  expect [streak_in_win(tab), streak_in_win(other)] == ["Streak 4, longest 4"; 2]
  other.close()
  for button in ["Undo", "Start over"] {
    tab.click(button)
    expect streak_in_pools(tab) == "Streak 4, longest 4"
  }

  tab.reload()
  open_pool(tab, "Today's deep tide")
  expect follow_hints(tab) == "You took 4 snips, right on par."
  expect streak_in_win(tab) == "Streak 4, longest 4"

  // It's then 00:01 and 23:59 on March 2, and 00:01 on March 3.
  for (time, streak) in [(15h + 1m, 4), (23h + 58m, 4), (2m, 0)] {
    stay_away(tab, time)
    expect streak_in_win(tab) == "Streak {streak}, longest 4"
  }

  open_day(tab, "March 1", "The tide")
  win_march_1(tab)
  open_day(tab, "March 2", "The tide")
  expect follow_hints(tab) == "You took 3 snips, right on par."
  expect streak_in_win(tab) == "Streak 0, longest 4"
}

test "a day can be chosen from local midnight, with no reload" {
  set_time_limit(120s)
  tab = open_late_in_los_angeles()
  open_calendar(tab)
  expect open_days(tab) == ["1"]
  stay_away(tab, 3m)
  expect open_days(tab) == ["1", "2"] and tab.texts(css(".day[aria-current=date] b")) == ["2"]
  tab.click(day_button("March 2"))
  tab.click(css(".daily", showing: "The tide"))
  expect animals(tab)[0] == "PEPPER ROVER STILT"
}

test "turning the month forgets the chosen day, and the last month takes the focus" {
  set_time_limit(120s)
  tab = open_game()
  open_calendar(tab)
  tab.click(day_button("March 1"))
  expect tab.texts(css(".daily b")) == ["The tide", "The deep tide"]
  for button in ["Previous month", "Next month"] {
    tab.click(button)
    expect tab.texts(css("#offers"))
      == ["Choose a day. Its tide's pearls are above its deep tide's."]
  }

  expect month_shown(tab) == "March 2027" and tab.is_focused(css("#month"))
}

fn tab_to(tab: BrowserTab, target: Str) {
  for _ in 0..10 {
    if not tab.is_focused(target) { tab.press("tab") }
  }

  expect tab.is_focused(target)
}

test "the keyboard alone goes back to the first day, even on a phone" {
  set_time_limit(120s)
  tab = open_game()
  tab.resize(360, 740)
  for control in ["Pools", "Tide calendar"] {
    tab_to(tab, control)
    tab.press("enter")
  }

  // That's one press more than it takes.
  tab_to(tab, "Previous month")
  for _ in 0..15 { tab.press("enter") }

  expect month_shown(tab) == "January 2026" and tab.is_disabled("Previous month")
  expect tab.texts(css("th")) == ["Mon", "Tue", "Wed", "Thu", "Fri", "Sat", "Sun"]
  expect tab.texts(css("tbody tr:first-child td:nth-child(4) b")) == ["1"]
  tab_to(tab, day_button("January 1"))
  tab.press("enter")
  expect tab.texts(css(".daily")) == ["The tide Five birds Par 3", "The deep tide Five birds Par 4"]
  tab.press("tab")
  tab.press("enter")
  expect animals(tab)[0] == "MANGO BANGLE DRAFT" and tab.is_focused("Pools")
}

// The calendar: its months, its marks, and choosing a day.
import test_tabs { BrowserTab, css, role }
import ./player {
  animals, counted_days, counted_february, day_button, marks, month_shown, older_february,
  open_calendar, open_game, open_late_in_los_angeles, open_pool, open_saved_game, stay_away,
  streak_in_pools, win_march_1,
}

with test_tabs

fn open_days(tab: BrowserTab) -> List<Text> { tab.texts(css(".day:enabled b")) }

test "an older save's days show their pearls, and a stranded game goes on where it was left" {
  set_time_limit(120s)
  tab = open_saved_game(older_february)
  expect tab.count(role(:alert)) == 0 and streak_in_pools(tab) == "Streak 0, longest 3"
  open_calendar(tab)
  expect month_shown(tab) == "March 2027" and tab.is_disabled("Next month")
  expect open_days(tab) == ["1"] and tab.count(css(".day")) == 31
  expect tab.texts(css(".calendar .streak")) == ["Streak 0, longest 3"]
  tab.click("Previous month")
  expect [24, 25, 26, 27, 28].map(day => marks(tab, "February {day}")[0]) == [
    "tide 3 of 3 pearls", "tide 2 of 3 pearls", "tide 1 of 3 pearls", "tide 0 of 3 pearls",
    "tide begun",
  ]
  expect tab.count(css(".deep .lit, .deep small")) == 0
  tab.click(day_button("February 25"))
  expect tab.texts(css(".tide"))
    == ["The tide Five birds Best 5, par 3", "The deep tide Five birds Par 4"]
  tab.click(day_button("February 28"))
  tab.click(css(".tide", showing: "The tide"))
  expect animals(tab) == ["PONTOON SLEET PLANT", "ROCKET", ""]
  expect tab.texts(css("#snips")) == ["1 snip · par 3"]
  open_calendar(tab)
  expect month_shown(tab) == "February 2027"
}

test "a deep tide's pearls go by its own par, and a record hides the mark of a new game" {
  set_time_limit(120s)
  tab = open_saved_game(
    `{"moves":{"daily-2027-02-01":[],"deep-2027-02-01":[{"release":0}],"deep-2027-02-02":[{"release":0}]},"best":{"deep-2027-02-02":6},"late_best":{"deep-2027-02-03":4}}`
  )
  open_calendar(tab)
  tab.click("Previous month")
  expect marks(tab, "February 1") == ["tide 0 of 3 pearls", "deep tide begun"]
  expect marks(tab, "February 2")[1] == "deep tide 2 of 3 pearls"
  expect marks(tab, "February 3")[1] == "deep tide 3 of 3 pearls"
}

test "the days that count are marked, and a late win isn't" {
  set_time_limit(120s)
  tab = open_saved_game(counted_february)
  open_calendar(tab)
  expect tab.texts(css(".calendar .streak")) == ["Streak 2, longest 2"] and counted_days(tab) == []
  tab.click("Previous month")
  expect counted_days(tab) == ["24", "25", "27", "28"]
  expect marks(tab, "February 26") == ["tide 3 of 3 pearls", "deep tide 0 of 3 pearls"]

  // The mark is still explained once a day is chosen.
  tab.click(day_button("February 26"))
  expect tab.is_visible(role(:img, "A check mark"))
  expect tab.has_text(css(".legend"), "the day counts toward the streak.")
}

test "a day is marked as soon as another tab wins it" {
  set_time_limit(120s)
  (other, tab) = (open_game(), open_game())
  open_calendar(other)
  expect counted_days(other) == []
  open_pool(tab, "Today's tide")
  win_march_1(tab)
  expect counted_days(other) == ["1"]
}

test "a day can be chosen from local midnight, with no reload" {
  set_time_limit(120s)
  tab = open_late_in_los_angeles()
  open_calendar(tab)
  expect open_days(tab) == ["1"]
  stay_away(tab, 3m)
  expect open_days(tab) == ["1", "2"] and tab.texts(css(".day[aria-current=date] b")) == ["2"]
  tab.click(day_button("March 2"))
  tab.click(css(".tide", showing: "The tide"))
  expect animals(tab)[0] == "PEPPER ROVER STILT"
}

test "turning the month forgets the chosen day, and the last month takes the focus" {
  set_time_limit(120s)
  tab = open_game()
  open_calendar(tab)
  tab.click(day_button("March 1"))
  expect tab.texts(css(".tide b")) == ["The tide", "The deep tide"]
  for button in ["Previous month", "Next month"] {
    tab.click(button)
    expect tab.texts(css("#offers"))
      == ["Choose a day. Its tide's pearls are above its deep tide's."]
  }

  expect month_shown(tab) == "March 2027" and tab.is_focused(css("#month"))
}

fn tab_to(tab: BrowserTab, target: Str) {
  for _ in 0..10 {
    if not tab.is_focused(target) { tab.press("tab") }
  }

  expect tab.is_focused(target)
}

test "the keyboard alone goes back to the first day, even on a phone" {
  set_time_limit(120s)
  tab = open_game()
  tab.resize(360, 740)
  for control in ["Pools", "Tide calendar"] {
    tab_to(tab, control)
    tab.press("enter")
  }

  // That's one press more than it takes.
  tab_to(tab, "Previous month")
  for _ in 0..15 { tab.press("enter") }

  expect month_shown(tab) == "January 2026" and tab.is_disabled("Previous month")
  expect tab.texts(css("th")) == ["Mon", "Tue", "Wed", "Thu", "Fri", "Sat", "Sun"]
  expect tab.texts(css("tbody tr:first-child td:nth-child(4) b")) == ["1"]
  tab_to(tab, day_button("January 1"))
  tab.press("enter")
  expect tab.texts(css(".tide")) == ["The tide Five birds Par 3", "The deep tide Five birds Par 4"]
  tab.press("tab")
  tab.press("enter")
  expect animals(tab)[0] == "MANGO BANGLE DRAFT" and tab.is_focused("Pools")
}

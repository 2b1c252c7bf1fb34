// What stays in sight on a laptop, a phone, and a window that's zoomed to 400%.
import test_tabs { BoundingBox, BrowserTab, css, role }
import ./player {
  choose_cut, counted_february, day_button, open_calendar, open_game, open_pool, open_saved_game,
  type_both, win_march_1,
}

with test_tabs

fn is_within(inner: BoundingBox, outer: BoundingBox) -> Bool {
  inner.x >= outer.x
    and inner.y >= outer.y
    and inner.x + inner.width <= outer.x + outer.width
    and inner.y + inner.height <= outer.y + outer.height
}

// Whether all of a part shows, in the open dialog or else in the column. The column is the frame
// whether it scrolls or the panel does, and only the subject and the tools can be over another
// part.
fn is_clear(tab: BrowserTab, part: BoundingBox) -> Bool {
  if not is_within(part, tab.bounding_box(css(".app"))) { return false }
  if tab.count(css("dialog")) == 1 { return is_within(part, tab.bounding_box(css("dialog"))) }
  is_within(part, tab.bounding_box(css(".column")))
    and tab.bounding_boxes(css(".goal h2, .tools")).all(cover => {
      is_within(part, cover) and tab.bounding_boxes(css(".goal em, .tools > *")).has(part)
        or not part.overlaps(cover)
    })
}

// Whether each target has a match, and every match is clear.
fn are_in_sight(tab: BrowserTab, targets: [Str]) -> Bool {
  targets.all(target => {
    parts = tab.bounding_boxes(target)
    not parts.is_empty() and parts.all(part => is_clear(tab, part))
  })
}

// Scrolls until one match of the target is just below the subject, if it can get there.
fn can_scroll_to(tab: BrowserTab, target: Str, index: Int = 0) -> Bool {
  if is_clear(tab, tab.bounding_boxes(target)[index]) { return true }
  top = tab.bounding_box(css(".column")).y + tab.bounding_box(css(".goal h2")).height + 2.0
  for scroller in [".panel", ".column"] {
    tab.scroll_by(css(scroller), 0.0, tab.bounding_boxes(target)[index].y - top)
  }

  is_clear(tab, tab.bounding_boxes(target)[index])
}

test "on a laptop, an open Peek leaves both fields and Grow both in sight, and so do two" {
  set_time_limit(120s)
  tab = open_game()
  tab.resize(1280, 800)
  form: List<Str> = ["Stump", "Loose piece", "Grow both"]
  open_pool(tab, "Anatomy lesson")
  choose_cut(tab, "SP|IDER")
  tab.click("Peek at words for the stump")
  expect are_in_sight(tab, form)
  expect tab.bounding_box("SPINE").overlaps(tab.bounding_box(css(".peek")))
    and are_in_sight(tab, [css(".peek")])

  // This is lower in the panel, and has two long lists and a hint.
  open_pool(tab, "First snip")
  tab.click("Hint")
  choose_cut(tab, "ST|AR")
  for side in ["piece", "stump"] {
    tab.click("Peek at words for the {side}")
    expect are_in_sight(tab, form) and are_in_sight(tab, [css(".{side} .peek")])
  }
}

test "the page fits a small phone, with the pool in sight while a word is typed" {
  tab = open_game()
  tab.resize(340, 640)
  open_pool(tab, "Solo")
  choose_cut(tab, "TRE|ASURE")
  expect not tab.overflows_horizontally(css("html, .panel, .tools"))
  pool = tab.bounding_box(css("#pool"))
  expect pool.y >= 0.0 and pool.height > 220.0 and not pool.overlaps(tab.bounding_box("Stump"))
}

test "on a phone, the subject stays in sight while a snip is typed, and covers neither field" {
  set_time_limit(240s)
  tab = open_game()
  for (pool, cut) in [("First snip", "PLAN|ET"), ("Low tide", "TEA|POT")] {
    open_pool(tab, pool)
    if pool == "Low tide" { tab.click("Release Purple") }
    for (width, height) in [(390, 800), (320, 568), (568, 320), (844, 390)] {
      tab.resize(width, height)
      choose_cut(tab, cut)
      for field in ["Stump", "Loose piece", "Stump"] {
        tab.type(field, "k")
        expect are_in_sight(tab, [css(".goal em"), field])
      }

      tab.press("escape")
    }
  }
}

test "on a phone, the subject and the tools stay in sight during a hinted snip" {
  set_time_limit(120s)
  tab = open_game()
  tab.resize(390, 800)
  tab.click("Hint")
  for (field, letters) in [("Stump", "k"), ("Loose piece", "com")] {
    tab.type(field, letters)
    expect are_in_sight(tab, [field, css(".goal em"), css(".hint"), "Undo"])
  }
}

test "on a phone, Peek's words come into sight" {
  set_time_limit(120s)
  tab = open_game()
  tab.resize(360, 740)
  choose_cut(tab, "ST|AR")
  for side in ["stump", "piece"] {
    tab.click("Peek at words for the {side}")
    expect are_in_sight(tab, [css(".goal em"), css(".{side} input"), css(".{side} .peek")])
  }
}

test "on a phone, Grow both stays in sight when the plurals' remarks take two lines" {
  set_time_limit(120s)
  tab = open_game()
  tab.resize(360, 740)
  choose_cut(tab, "ST|AR")
  type_both(tab, "starfishes", "calendars")
  expect are_in_sight(tab, ["Stump", "Loose piece", "Grow both"])
}

test "a phone shows which day's pool is open" {
  set_time_limit(120s)
  tab = open_saved_game(`{"current":"deep-2027-02-28"}`)
  tab.resize(360, 740)
  expect tab.is_visible("The deep tide of 2027-02-28")
}

test "on a phone, a win brings its pearls and the streak into sight" {
  set_time_limit(120s)
  tab = open_game()
  tab.resize(360, 740)
  open_pool(tab, "Today's tide")
  win_march_1(tab)
  expect are_in_sight(tab, [css(".victory")]) and tab.is_focused("Go deeper")
}

test "on a phone, the calendar shows every column, with its legend and the chosen day's pools" {
  set_time_limit(120s)
  (open, day) = each(("2027-02-26", "February 26"), ("2026-01-01", "January 1"))
  tab = open_saved_game(counted_february.replace("first-snip", "daily-{open}"))
  tab.resize(360, 740)
  open_calendar(tab)
  tab.click(day_button(day))
  expect tab.count(css("th")) == 7 and tab.is_visible(role(:img, "A check mark"))
  expect not tab.overflows_horizontally(css("html, dialog, table, .day"))
  expect are_in_sight(tab, [css("th"), css(".day"), css(".tide"), css(".legend")])
}

test "on a phone that's on its side, a hint doesn't cover the field that's being typed in" {
  set_time_limit(120s)
  tab = open_game()
  tab.resize(667, 375)
  tab.click("Hint")
  tab.type("Stump", "k")
  tab.press("enter")
  expect tab.is_focused("Loose piece")
  expect not tab.bounding_box("Loose piece").overlaps(tab.bounding_box(css(".tools")))
}

test "on any screen, each control that Tab reaches in the panel is clear of the tools" {
  set_time_limit(240s)
  tab = open_game()
  (width, height) = each((320, 568), (568, 320), (667, 331), (844, 340), (1280, 600))
  tab.resize(width, height)
  tab.click("Hint")
  tab.focus("Release Red")
  while not tab.is_focused("Spell it") {
    expect not tab.bounding_box(css(":focus")).overlaps(tab.bounding_box(css(".tools")))
    tab.press("tab")
  }
}

test "zoomed in, a hinted snip can be read, typed in sight, and played to a win" {
  set_time_limit(240s)
  tab = open_game()
  (width, height) = each((480, 240), (320, 256), (320, 240))
  tab.resize(width, height)
  tab.click("Hint")
  expect can_scroll_to(tab, css(".hint"))
  for (field, letters) in [("Stump", "k"), ("Loose piece", "com")] {
    tab.type(field, letters)
    expect are_in_sight(tab, [field])
  }

  for button in ["Grow both", "Join Blue to Purple"] {
    expect can_scroll_to(tab, button)
    tab.click(button)
  }

  expect tab.is_visible("You took 1 snip, right on par.")
}

// The longest subject, and a word with as many letters and scissors as there can be.
table Crowded | save: Str            | cut: Str    | stump_plural: Str {
  sea         | `{"current":"low-tide","moves":{"low-tide":[{"release":1}]}}` | "TEA|POT" | "chers"
  solo        | `{"current":"solo"}` | "TRE|ASURE" | "mors"
}

// These sizes are the most cramped for each of the style sheet's layouts.
test "on any page, each part of the panel can be reached, and a field shows with the subject" {
  set_time_limit(240s)
  (width, height) = each(
    (320, 240),
    (480, 240),
    (833, 240),
    (320, 321),
    (320, 513),
    (514, 513),
    (561, 319),
    (833, 319),
    (833, 513),
  )
  (pool, has_hint) = each((Crowded.sea, true), (Crowded.solo, false))
  tab = open_saved_game(pool.save)
  tab.resize(width, height)
  if has_hint { tab.click("Hint") }
  if tab.count(css(".cutter")) == 1 { tab.press("escape") }
  choose_cut(tab, pool.cut)
  tab.click("Peek at words for the stump")
  for (field, letters) in [("Stump", pool.stump_plural), ("Loose piece", "zzz"), ("Stump", "z")] {
    tab.type(field, letters)
    expect are_in_sight(tab, [field, css(".goal em")])
    expect tab.bounding_box(field).width >= 60.0
  }

  tab.click("Peek at words for the stump")
  expect not tab.overflows_horizontally(css("html, .column, .panel, .tools, .animal"))
  parts = css(".column button, .column input, .figures, .tally, .verdict, .hint:not(:empty)")
  for index in 0..tab.count(parts) { expect can_scroll_to(tab, parts, index) }
}

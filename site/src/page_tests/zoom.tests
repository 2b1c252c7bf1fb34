// The panel on a very small page, such as a window that's zoomed to 400%.
import test_tabs { BoundingBox, BrowserTab, css }
import ./player { choose_cut, open_game, open_saved_game }

with test_tabs

fn is_within(inner: BoundingBox, outer: BoundingBox) -> Bool {
  inner.x >= outer.x
    and inner.y >= outer.y
    and inner.x + inner.width <= outer.x + outer.width
    and inner.y + inner.height <= outer.y + outer.height
}

// Whether all of a part shows. Only the subject and the tools can be over another.
fn is_clear(tab: BrowserTab, part: BoundingBox) -> Bool {
  is_within(part, tab.bounding_box(css(".column")))
    and tab.bounding_boxes(css(".goal h2, .tools")).all(cover => {
      is_within(part, cover) and tab.bounding_boxes(css(".goal em, .tools > *")).has(part)
        or not part.overlaps(cover)
    })
}

fn shows(tab: BrowserTab, target: Str) -> Bool { is_clear(tab, tab.bounding_box(target)) }

// Scrolls until one match of the target is just below the subject, if it can get there.
fn can_scroll_to(tab: BrowserTab, target: Str, index: Int = 0) -> Bool {
  if is_clear(tab, tab.bounding_boxes(target)[index]) { return true }
  top = tab.bounding_box(css(".column")).y + tab.bounding_box(css(".goal h2")).height + 2.0
  for scroller in [".panel", ".column"] {
    tab.scroll_by(css(scroller), 0.0, tab.bounding_boxes(target)[index].y - top)
  }

  is_clear(tab, tab.bounding_boxes(target)[index])
}

test "zoomed in, a hinted snip can be read, typed in sight, and played to a win" {
  set_time_limit(240s)
  tab = open_game()
  (width, height) = each((480, 240), (320, 256), (320, 240))
  tab.resize(width, height)
  tab.click("Hint")
  expect can_scroll_to(tab, css(".hint"))
  for (field, letters) in [("Stump", "k"), ("Loose piece", "com")] {
    tab.type(field, letters)
    expect shows(tab, field)
  }

  for button in ["Grow both", "Join Blue to Purple"] {
    expect can_scroll_to(tab, button)
    tab.click(button)
  }

  expect tab.is_visible("You took 1 snip, right on par.")
}

test "on a phone, the subject and the tools stay in sight during a hinted snip" {
  set_time_limit(120s)
  tab = open_game()
  tab.resize(390, 800)
  tab.click("Hint")
  for (field, letters) in [("Stump", "k"), ("Loose piece", "com")] {
    tab.type(field, letters)
    expect [field, css(".goal em"), css(".hint"), "Undo"].all(target => shows(tab, target))
  }
}

// The longest subject, and a word with as many letters and scissors as there can be.
table Crowded | save: Str            | cut: Str    | stump_plural: Str {
  sea         | `{"current":"low-tide","moves":{"low-tide":[{"release":1}]}}` | "TEA|POT" | "chers"
  solo        | `{"current":"solo"}` | "TRE|ASURE" | "mors"
}

// These sizes are the most cramped for each of the style sheet's layouts.
test "on any page, each part of the panel can be reached, and a field shows with the subject" {
  set_time_limit(240s)
  (width, height) = each(
    (320, 240),
    (480, 240),
    (833, 240),
    (320, 321),
    (320, 513),
    (514, 513),
    (561, 319),
    (833, 319),
    (833, 513),
  )
  (pool, has_hint) = each((Crowded.sea, true), (Crowded.solo, false))
  tab = open_saved_game(pool.save)
  tab.resize(width, height)
  if has_hint { tab.click("Hint") }
  if tab.count(css(".cutter")) == 1 { tab.press("escape") }
  choose_cut(tab, pool.cut)
  tab.click("Peek at words for the stump")
  for (field, letters) in [("Stump", pool.stump_plural), ("Loose piece", "zzz"), ("Stump", "z")] {
    tab.type(field, letters)
    expect shows(tab, field) and shows(tab, css(".goal em"))
    expect tab.bounding_box(field).width >= 60.0
  }

  tab.click("Peek at words for the stump")
  expect not tab.overflows_horizontally(css("html, .column, .panel, .tools, .animal"))
  parts = css(".column button, .column input, .figures, .tally, .verdict, .hint:not(:empty)")
  for index in 0..tab.count(parts) { expect can_scroll_to(tab, parts, index) }
}

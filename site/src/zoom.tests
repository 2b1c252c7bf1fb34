// The panel on a very small page, such as a window that's zoomed to 400%.
import test_tabs { BoundingBox, BrowserTab, css }
import ./player { are_in_sight, open_game }

with test_tabs

fn is_within(inner: BoundingBox, outer: BoundingBox) -> Bool {
  inner.x >= outer.x
    and inner.y >= outer.y
    and inner.x + inner.width <= outer.x + outer.width
    and inner.y + inner.height <= outer.y + outer.height
}

// Whether all of a part shows. Only the subject and the tools can be over another.
fn is_clear(tab: BrowserTab, part: BoundingBox) -> Bool {
  is_within(part, tab.bounding_box(css(".column")))
    and tab.bounding_boxes(css(".goal h2, .tools")).all(cover => {
      is_within(part, cover) and tab.bounding_boxes(css(".goal em, .tools > *")).has(part)
        or not part.overlaps(cover)
    })
}

fn shows(tab: BrowserTab, target: Str) -> Bool { is_clear(tab, tab.bounding_box(target)) }

// Turns the wheel until one match of the target is just below the subject, if it can get there.
fn can_scroll_to(tab: BrowserTab, target: Str, index: Int = 0) -> Bool {
  if is_clear(tab, tab.bounding_boxes(target)[index]) { return true }
  top = tab.bounding_box(css(".column")).y + tab.bounding_box(css(".goal h2")).height + 2.0
  tab.scroll_by(css(".column"), 0.0, tab.bounding_boxes(target)[index].y - top)
  is_clear(tab, tab.bounding_boxes(target)[index])
}

test "zoomed in, a hinted snip can be read, typed in sight, and played to a win" {
  set_time_limit(240s)
  tab = open_game()
  (width, height) = each((480, 240), (320, 256), (320, 240))
  tab.resize(width, height)
  tab.click("Hint")
  expect can_scroll_to(tab, css(".hint"))
  for (field, letters) in [("Stump", "k"), ("Loose piece", "com")] {
    tab.type(field, letters)
    expect shows(tab, field)
  }

  for button in ["Grow both", "Join Blue to Purple"] {
    expect can_scroll_to(tab, button)
    tab.click(button)
  }

  expect tab.is_visible("You took 1 snip, right on par.")
}

test "on a phone, the subject and the tools stay in sight during a hinted snip" {
  set_time_limit(120s)
  tab = open_game()
  tab.resize(390, 800)
  tab.click("Hint")
  for (field, letters) in [("Stump", "k"), ("Loose piece", "com")] {
    tab.type(field, letters)
    expect [field, css(".goal em"), css(".hint"), "Undo"].all(target => shows(tab, target))
  }
}

import test_tabs { BrowserTab, css }
import ../player { animals, open_game, open_pool, snip }

with test_tabs

fn hint_text(tab: BrowserTab) -> Text { tab.texts(css(".hint")).join("") }

test "a hint opens the cut, and a second press spells the words" {
  tab = open_game()
  open_pool(tab, "Two for one")
  tab.click("Hint")
  expect hint_text(tab) == "Snip WALLET after WAL. Both parts can grow into wanted words."
  expect tab.texts(css(".spelling b")) == ["WAL", "LET"] and tab.value("Stump") == ""
  tab.click("Spell it")
  expect tab.texts(css(".verdict")) == ["WALRUS is wanted!", "PIGLET is wanted!"]
  tab.click("Grow both")
  expect hint_text(tab) == ""
  tab.click("Hint")
  expect hint_text(tab) == "Join Purple to Red."
}

test "following the hints wins a hard pool in par, after a false start" {
  set_time_limit(120s)
  tab = open_game()
  open_pool(tab, "Low tide")
  tab.click("Hint")
  expect hint_text(tab) == "Release Purple."
  tab.click("Release Red")
  expect hint_text(tab) == ""
  tab.click("Undo")
  for _ in 0..12 {
    if tab.count(css(".victory")) == 1 { break }
    tab.click("Hint")
    if hint_text(tab).starts_with("Snip") {
      tab.click("Spell it")
      tab.click("Grow both")
    } else {
      tab.click(hint_text(tab).replace(".", ""))
    }
  }

  expect tab.is_visible("You took 5 snips, right on par.")
}

test "a hint is for the pool as it is now" {
  tab = open_game()
  tab.click("Hint")
  expect hint_text(tab) == "Snip PLANET after PLAN. The loose piece can grow into a wanted word."
  tab.press("escape")
  snip(tab, "PLAN|ET", "k", "buck")
  expect animals(tab)[2] == "BUCKET"
  tab.click("Hint")
  expect hint_text(tab) == "Release Blue."
}

test "a hint says which parts of its snip grow into wanted words" {
  tab = open_game()
  open_pool(tab, "Stepping stones")
  tab.click("Hint")
  expect hint_text(tab).ends_with("It's a stepping stone to a better cut.")
  open_pool(tab, "Two for one")
  snip(tab, "WAL|LET", "nut", "pig")
  tab.click("Join Purple to Red")
  tab.click("Hint")
  tab.click("Spell it")
  verdicts = tab.texts(css(".verdict"))
  expect hint_text(tab).ends_with("The stump can grow into a wanted word.")
  expect verdicts[0].ends_with("is wanted!") and verdicts[1].ends_with("it isn't wanted.")
}

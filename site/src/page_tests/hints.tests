// What the hints say, and the way that they keep to.
import test_tabs { BrowserTab, css }
import ./player {
  animals, choose_cut, follow_hints, follow_one_hint, grow_apple, hint_text, obey, open_game,
  open_pool, snip, verdicts,
}

with test_tabs

// Presses Hint, and returns what it says.
fn ask_for_hint(tab: BrowserTab) -> Text {
  tab.click("Hint")
  hint_text(tab)
}

test "a hint opens the cut, and a second press spells the words" {
  set_time_limit(120s)
  tab = open_game()
  open_pool(tab, "Two for one")
  tab.click("Hint")
  expect hint_text(tab) == "Snip WALLET after WAL. Both parts can grow into wanted words."
  expect tab.texts(css(".spelling b")) == ["WAL", "LET"] and tab.value("Stump") == ""
  tab.click("Spell it")
  expect tab.texts(css(".verdict")) == ["WALRUS is wanted!", "PIGLET is wanted!"]
  tab.click("Grow both")
  expect hint_text(tab) == ""
  tab.click("Hint")
  expect hint_text(tab) == "Join Purple to Red."
}

test "following the hints wins a hard pool in par, after a false start" {
  set_time_limit(120s)
  tab = open_game()
  open_pool(tab, "Low tide")
  tab.click("Hint")
  expect hint_text(tab) == "Release Purple."
  tab.click("Release Red")
  expect hint_text(tab) == ""
  tab.click("Undo")
  expect follow_hints(tab) == "You took 5 snips, right on par."
}

test "a hint is for the pool as it is now" {
  set_time_limit(120s)
  tab = open_game()
  tab.click("Hint")
  expect hint_text(tab) == "Snip PLANET after PLAN. The loose piece can grow into a wanted word."
  tab.press("escape")
  snip(tab, "PLAN|ET", "k", "buck")
  expect animals(tab)[2] == "BUCKET"
  tab.click("Hint")
  expect hint_text(tab) == "Release Blue."
}

test "a hint says which parts of its snip grow into wanted words" {
  set_time_limit(120s)
  tab = open_game()
  open_pool(tab, "Stepping stones")
  tab.click("Hint")
  expect hint_text(tab).ends_with("It's a stepping stone to a better cut.")
  open_pool(tab, "Two for one")
  snip(tab, "WAL|LET", "nut", "pig")
  tab.click("Join Purple to Red")
  tab.click("Hint")
  tab.click("Spell it")
  verdicts = tab.texts(css(".verdict"))
  expect hint_text(tab).ends_with("The stump can grow into a wanted word.")
  expect verdicts[0].ends_with("is wanted!") and verdicts[1].ends_with("it isn't wanted.")
}

test "Spell it is only offered while the hinted cut is the one that's open" {
  set_time_limit(120s)
  tab = open_game()
  tab.click("Hint")
  expect tab.is_visible("Spell it")
  tab.click("Snip after PLA")
  expect not tab.is_visible("Spell it")

  // This stump has four letters too.
  choose_cut(tab, "CAND|LE")
  expect not tab.is_visible("Spell it")
  tab.click("Hint")
  expect tab.texts(css(".spelling b")) == ["PLAN", "ET"] and tab.is_visible("Spell it")
}

test "a hint says when it has no way to win, and has one again after Undo" {
  set_time_limit(120s)
  tab = open_game()
  open_pool(tab, "Solo")
  snip(tab, "TRE|ASURE", "llis", "me")
  tab.click("Release Purple")
  expect ask_for_hint(tab) == "No way to win turned up from here. Undo, or start over."
  tab.click("Undo")
  expect hint_text(tab) == "" and ask_for_hint(tab).starts_with("Snip MEASURE")
}

const planet_hint = "Snip PLANET after PLAN. The loose piece can grow into a wanted word."

test "a hint doesn't lead back into a release that was undone" {
  set_time_limit(120s)
  tab = open_game()
  tab.click("Release Purple")
  tab.click("Hint")
  tab.click("Undo")
  expect ask_for_hint(tab) == planet_hint
  obey(tab)
  expect follow_hints(tab) == "You took 1 snip, right on par."
}

test "a hint doesn't lead back into a snip after Start over" {
  set_time_limit(120s)
  tab = open_game()
  grow_apple(tab)
  tab.click("Hint")
  tab.click("Start over")
  expect follow_hints(tab) == "You took 1 snip, right on par."
}

test "after Start over, the right cut is spelled with the right words" {
  set_time_limit(120s)
  tab = open_game()
  open_pool(tab, "Two for one")
  snip(tab, "WAL|LET", "nut", "out")
  tab.click("Release Purple")
  snip(tab, "HOR|SE", "n", "ro")
  tab.click("Hint")
  tab.click("Start over")
  expect ask_for_hint(tab) == "Snip WALLET after WAL. Both parts can grow into wanted words."
  tab.click("Spell it")
  expect tab.texts(css(".verdict")) == ["WALRUS is wanted!", "PIGLET is wanted!"]
  tab.click("Grow both")
  expect follow_hints(tab) == "You took 1 snip, right on par."
}

test "a hint doesn't lead back into a snip that was undone in the middle of a game" {
  set_time_limit(120s)
  tab = open_game()
  open_pool(tab, "Paint box")
  snip(tab, "CR|OWN", "eam", "br")
  tab.click("Join Purple to Red")
  snip(tab, "GAR|DEN", "lic", "sud")
  tab.click("Hint")
  tab.click("Undo")
  expect ask_for_hint(tab) == "Snip GARDEN after GAR. Both parts can grow into wanted words."
  obey(tab)
  expect follow_hints(tab) == "You took 2 snips, right on par."
}

test "a hint doesn't lead back into a move that another tab took back" {
  set_time_limit(120s)
  (tab, other) = (open_game(), open_game())
  tab.click("Release Purple")
  tab.click("Hint")
  other.click("Start over")
  expect ask_for_hint(tab) == planet_hint
  obey(tab)
  expect follow_hints(tab) == "You took 1 snip, right on par."
}

test "a hinted move that's undone is hinted again" {
  set_time_limit(120s)
  tab = open_game()
  open_pool(tab, "Low tide")
  expect ask_for_hint(tab) == "Release Purple."
  obey(tab)
  follow_one_hint(tab)
  tab.click("Undo")
  expect ask_for_hint(tab) == "Snip TEAPOT after TEA. It's a stepping stone to a better cut."
  obey(tab)
  expect follow_hints(tab) == "You took 5 snips, right on par."
}

// Leaves the player on a way that wins in 6 snips, where a fresh search finds one that wins in 5.
fn open_long_way() -> BrowserTab {
  tab = open_game()
  open_pool(tab, "Two broods")
  tab.click("Join Purple to Red")
  snip(tab, "JU|NGLE", "ggler", "enta")
  follow_one_hint(tab)
  tab
}

test "undoing a hinted move keeps the player on one way, even where a reload finds another" {
  set_time_limit(240s)
  tab = open_long_way()
  expect ask_for_hint(tab) == "Join Blue to Purple."
  obey(tab)
  tab.click("Undo")
  expect follow_hints(tab) == "You took 6 snips, 3 over par."
  tab.click("Start over")
  tab.close()

  reloaded = open_long_way()
  reloaded.reload()
  expect follow_hints(reloaded) == "You took 5 snips, 2 over par."
}

// The join is the next move on the long way, but no hint has named it.
test "after the player's own move is undone, the hints do as well as after a reload" {
  set_time_limit(240s)
  tab = open_long_way()
  tab.click(each("Release Blue", "Join Blue to Purple"))
  tab.click("Undo")
  expect follow_hints(tab) == "You took 5 snips, 2 over par."
}

test "after the player's own move is undone in another tab, a hidden tab's hints do as well as after a reload" {
  set_time_limit(240s)
  tab = open_long_way()
  tab.hide()
  other = open_game()
  other.click("Release Blue")
  other.click("Undo")
  tab.show()
  expect follow_hints(tab) == "You took 5 snips, 2 over par."
}

test "a visit to another pool, and a hint there, don't change the way" {
  set_time_limit(240s)
  tab = open_long_way()
  open_pool(tab, "First snip")
  expect ask_for_hint(tab) == planet_hint
  open_pool(tab, "Two broods")
  expect follow_hints(tab) == "You took 6 snips, 3 over par."
}

test "once the player's own move is undone, no hint shows until one is asked for" {
  set_time_limit(120s)
  tab = open_game()
  tab.click("Release Purple")
  hint = ask_for_hint(tab)
  tab.click("Undo")
  tab.click("Release Purple")
  expect hint_text(tab) == ""
  expect hint.starts_with("Snip") and ask_for_hint(tab) == hint
}

test "a hint belongs to its own tab, and a reload forgets it" {
  set_time_limit(120s)
  (tab, other) = (open_game(), open_game())
  expect ask_for_hint(tab) == planet_hint and hint_text(other) == ""
  tab.reload()
  expect hint_text(tab) == ""
}

// Had the release been the player's own, undoing it would have hidden the next hint.
test "hinted moves that Undo brings back after Start over, in either tab, are still hinted" {
  set_time_limit(240s)
  (tab, other) = (open_game(), open_game())
  open_pool(tab, "Low tide")
  follow_one_hint(tab)
  follow_one_hint(tab)
  window = if each(true, false) { tab } else { other }
  window.click("Start over")
  window.click("Undo")
  for button in ["Undo", "Undo", "Release Purple"] { tab.click(button) }

  expect hint_text(tab) == "Snip TEAPOT after TEA. It's a stepping stone to a better cut."
}

test "a single hinted move that Undo brings back after Start over is still hinted" {
  set_time_limit(120s)
  tab = open_game()
  open_pool(tab, "Low tide")
  follow_one_hint(tab)
  hint = ask_for_hint(tab)
  for button in ["Start over", "Undo", "Undo", "Release Purple"] { tab.click(button) }

  expect hint_text(tab) == hint
}

// The release that's undone leaves a way of 5 snips. A fresh search, a move earlier, finds the 6.
test "a Start over that's undone doesn't make the way longer" {
  set_time_limit(360s)
  tab = open_long_way()
  for button in ["Release Blue", "Undo", "Hint", "Undo", "Start over", "Undo"] { tab.click(button) }

  expect hint_text(tab) == ""
  expect follow_hints(tab) == "You took 5 snips, 2 over par."
}

// Two tabs that share one game, even where one has missed the other's saves.
import test_tabs { BrowserTab, css }
import ./player {
  animals, choose_cut, grow_apple, grow_comet, open_game, records, save_unheard, saved_text, snip,
  waste_a_snip,
}

with test_tabs

test "two tabs take turns at one game, and both see its record" {
  set_time_limit(120s)
  (tab, other) = (open_game(), open_game())
  grow_apple(tab)
  other.click("Release Blue")
  snip(other, "PLAN|ET", "k", "buck")
  tab.click("Undo")
  grow_comet(tab)
  other.click("Join Blue to Purple")
  for window in [tab, other] {
    expect animals(window) == ["PICNIC PLANK SPADE CANDY SHELL", "MOON STAR ORBIT VENUS COMET", ""]
    expect records(window) == ["Best 2, par 1", "Par 1", "Par 2"]
  }
}

test "a move in another tab shows here, and drops the snip that was being typed" {
  set_time_limit(120s)
  (tab, other) = (open_game(), open_game())
  choose_cut(tab, "PLAN|ET")
  snip(other, "PLAN|ET", "t", "rock")
  expect animals(tab) == ["PICNIC PLANT SPADE CANDLE SHELL", "MOON STAR ORBIT VENUS", "ROCKET"]
  expect tab.count(css(".cutter")) == 0
}

test "a win is recorded under its own pool, though another tab has opened a different one" {
  set_time_limit(120s)
  tab = open_game()
  grow_comet(tab)
  save_unheard(tab, saved_text(tab).replace(`"current":""`, `"current":"paint-box"`))
  tab.click("Join Blue to Purple")
  expect records(tab) == ["Best 1, par 1", "Par 1", "Par 2"]
}

// Another tab has snipped PLANET, and this one hasn't heard.
fn open_stale_game() -> BrowserTab {
  tab = open_game()
  waste_a_snip(tab)
  grow_comet(tab)
  further = saved_text(tab)
  tab.click("Undo")
  save_unheard(tab, further)
  tab
}

test "a tab that has fallen behind catches up, and doesn't save over the moves that it missed" {
  set_time_limit(120s)
  tab = open_stale_game()
  tab.click("Release Purple")
  expect animals(tab) == ["PICNIC PLANK SPADE CANDY SHELL", "MOON STAR ORBIT VENUS", "COMET"]
  tab.click("Join Blue to Purple")
  expect tab.is_visible("You took 2 snips, 1 over par.")
}

test "nothing that's done in a tab that has fallen behind changes what another tab saved" {
  set_time_limit(240s)
  tab = open_stale_game()
  saved = saved_text(tab)
  match each("Snip", "Release Red", "Undo", "Start over") {
    "Snip" => snip(tab, "PLAN|ET", "t", "rock")
    button => tab.click(button)
  }

  expect saved_text(tab) == saved
}

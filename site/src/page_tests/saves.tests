// The games and records that are kept between visits.
import test_tabs { css, role }
import ./player {
  animals, grow_apple, grow_comet, open_game, open_pool, records, snip, waste_a_snip,
  win_first_snip,
}

with test_tabs

test "a game outlasts a reload and a visit to another pool" {
  set_time_limit(120s)
  tab = open_game()
  grow_comet(tab)
  open_pool(tab, "Two for one")
  tab.reload()
  expect animals(tab) == ["OTTER WALLET ZEBRA HORSE", "", ""]
  open_pool(tab, "First snip")
  expect animals(tab)[2] == "COMET"
  tab.click("Undo")
  expect animals(tab)[0] == "PICNIC PLANET SPADE CANDLE SHELL"
}

test "a win is recorded, a worse one doesn't replace it, and the next pool follows" {
  set_time_limit(120s)
  tab = open_game()
  win_first_snip(tab)
  tab.click("Start over")
  waste_a_snip(tab)
  snip(tab, "PLAN|ET", "k", "rock")
  tab.click("Join Blue to Purple")
  tab.click("Next pool")
  expect tab.is_visible("The pool wants five mammals")
  tab.click("Pools")
  expect tab.texts(css(".pools button", showing: "First snip"))
    == ["First snip Five space words Best 1, par 1"]
  expect tab.texts(css(".pools [aria-current=true]")) == ["Two for one Five mammals Par 1"]
  expect tab.count(role(:img, "3 of 3 pearls")) == 1
}

test "a better win replaces a record, in its own pool alone, and outlasts Undo and a reload" {
  set_time_limit(120s)
  tab = open_game()
  grow_apple(tab)
  expect records(tab) == ["Par 1", "Par 1", "Par 2"]
  tab.click("Release Blue")
  win_first_snip(tab)
  open_pool(tab, "Two for one")
  snip(tab, "WAL|LET", "rus", "pig")
  tab.click("Join Purple to Red")
  expect records(tab) == ["Best 2, par 1", "Best 1, par 1", "Par 2"]

  open_pool(tab, "First snip")
  tab.click("Start over")
  win_first_snip(tab)
  tab.click("Undo")
  tab.reload()
  expect records(tab) == ["Best 1, par 1", "Best 1, par 1", "Par 2"]
}

test "the game goes on when storage is full" {
  tab = open_game()
  tab.set_storage_full(true)
  win_first_snip(tab)
  expect tab.is_visible("You took 1 snip, right on par.")
}

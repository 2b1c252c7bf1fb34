// Undo, Start over, and the offer to undo Start over.
import json
import test_tabs { BrowserTab, css }
import ../helpers { snip_move }
import ../pool { Move }
import ./player {
  animals, figures, first_animals, grow_comet, open_game, open_pool, open_saved_game, records,
  save_unheard, saved_text, win_first_snip, with_comet,
}

with test_tabs

test "Undo takes back one move, and Start over takes back all of them" {
  tab = open_game()
  start = animals(tab)
  expect tab.is_disabled("Undo")
  grow_comet(tab)
  tab.click("Release Red")
  tab.click("Undo")
  expect animals(tab) == with_comet
  tab.click("Join Blue to Purple")
  tab.click("Start over")
  expect animals(tab) == start and figures(tab)[1] == "0 snips · par 1"
}

test "Undo brings back what Start over erased, and then takes back one move at a time" {
  set_time_limit(120s)
  tab = open_game()
  grow_comet(tab)
  tab.click("Release Red")
  tab.click("Start over")
  expect tab.is_enabled("Undo") and tab.is_disabled("Start over")
  tab.click("Undo")
  expect animals(tab) == ["", "MOON STAR ORBIT VENUS", "COMET"]
    and figures(tab)[1] == "1 snip · par 1"
  tab.click("Hint")
  expect tab.texts(css(".hint")) == ["Join Blue to Purple."]
  tab.click("Undo")
  expect animals(tab) == with_comet
  tab.click("Undo")
  expect figures(tab)[1] == "0 snips · par 1" and tab.is_disabled("Undo")
}

test "Undo brings back a win, and keeps the keyboard for the next press" {
  set_time_limit(120s)
  tab = open_game()
  win_first_snip(tab)
  tab.click("Start over")
  tab.press_in("Undo", "enter")
  expect tab.is_visible("You took 1 snip, right on par.") and tab.is_focused("Undo")
  tab.press("enter")
  expect animals(tab)[1..] == ["MOON STAR ORBIT VENUS", "COMET"]
}

// MANGO has become wanted since this game was played, so it now wins before its last snip.
const mango_day: List<Move> = [
  snip_move(0, 0, "cyc|le", "cyclamen", "apple"),
  :join(1, 0),
  snip_move(0, 2, "wa|gon", "walnut", "tarragon"),
  :join(1, 0),
  snip_move(0, 1, "man|go", "mangrove", "ginkgo"),
]

// The game is cut short, won, or has a refused move at its end. Its record is missing, worse than
// its score, or better.
test "Start over and then Undo leaves any game, and any record, exactly as it was" {
  set_time_limit(240s)
  id = "daily-2027-01-12"
  made = json.encode(mango_day[..each(1, 4, 5)])
  best = each("", "\"{id}\":3", "\"{id}\":1")
  saved = "\{\"current\":\"{id}\",\"moves\":\{\"{id}\":{made}\},\"best\":\{{best}\},\"late_best\":\{\},\"has_lost_progress\":false\}"
  tab = open_saved_game(saved)
  shown = tab.texts(css(".column"))
  tab.click("Start over")
  expect animals(tab) == ["CYCLE MANGO WAGON", "", ""]
  tab.click("Undo")
  expect tab.texts(css(".column")) == shown and saved_text(tab) == saved
}

fn open_erased_game() -> BrowserTab {
  tab = open_game()
  grow_comet(tab)
  tab.click("Start over")
  tab
}

test "Start over can't be undone once the pool changes or is left, in either tab" {
  set_time_limit(240s)
  (other, tab) = (open_game(), open_erased_game())
  expect tab.is_enabled("Undo") and other.is_disabled("Undo")
  window = if each(true, false) { tab } else { other }
  if each("move", "leave") == "move" {
    window.click("Release Red")
    window.click("Undo")
  } else {
    open_pool(window, "Solo")
    expect tab.is_disabled("Undo")
    open_pool(window, "First snip")
  }

  expect animals(tab) == first_animals
  expect tab.is_disabled("Undo")
}

test "Start over can't be undone after a reload" {
  set_time_limit(120s)
  tab = open_erased_game()
  tab.reload()
  expect tab.is_disabled("Undo")
}

test "Start over can be undone after a hint, a look at the pools, or a save about another pool" {
  set_time_limit(120s)
  tab = open_erased_game()
  open_pool(tab, "First snip")
  tab.store(:local, "logbook", saved_text(tab).replace(`"best":{}`, `"best":{"paint-box":2}`))
  tab.click("Hint")
  tab.click("Undo")
  expect animals(tab)[2] == "COMET" and tab.count(css(".cutter")) == 0
  expect records(tab) == ["Par 1", "Par 1", "Best 2, par 2"]
}

const red_released = `{"moves":{"first-snip":[{"release":0}]}}`

test "undoing Start over doesn't save over moves that this tab has missed" {
  set_time_limit(120s)
  tab = open_erased_game()
  save_unheard(tab, red_released)
  tab.click("Undo")
  expect animals(tab) == ["", "MOON STAR ORBIT VENUS", ""]
  tab.click("Undo")
  expect animals(tab)[2] == "" and tab.is_disabled("Undo")
}

test "Start over offers nothing if it finds that another tab has erased the moves, or left the pool" {
  set_time_limit(120s)
  tab = open_game()
  tab.click("Release Red")
  save_unheard(tab, each("\{\}", saved_text(tab).replace(`"current":""`, `"current":"solo"`)))
  tab.click("Start over")
  expect tab.is_disabled("Undo")
}

test "Start over can be undone when storage is full" {
  set_time_limit(120s)
  tab = open_game()
  tab.click("Release Red")
  tab.set_storage_full(true)
  tab.click("Start over")
  tab.click("Undo")
  expect animals(tab) == ["", "MOON STAR ORBIT VENUS", ""]
}

import json
import test_tabs { BrowserTab, css }
import ../helpers
import ../pool { Move }
import ./player {
  animals, open_game, open_pool, open_saved_game, records, save_unheard, saved_text, snip,
}

with test_tabs

// MANGO has become wanted since this game was played, so it now wins before its last snip.
const mango_day: List<Move> = [
  helpers.snip(0, 0, "cyc|le", "cyclamen", "apple"),
  :join(1, 0),
  helpers.snip(0, 2, "wa|gon", "walnut", "tarragon"),
  :join(1, 0),
  helpers.snip(0, 1, "man|go", "mangrove", "ginkgo"),
]

// The game is cut short, won, or has a refused move at its end. Its record is missing, worse than
// its score, or better.
test "Start over and then Undo leaves any game, and any record, exactly as it was" {
  set_time_limit(240s)
  id = "daily-2027-01-12"
  made = json.encode(mango_day[..each(1, 4, 5)])
  best = each("", "\"{id}\":3", "\"{id}\":1")
  saved = "\{\"current\":\"{id}\",\"moves\":\{\"{id}\":{made}\},\"best\":\{{best}\},\"late_best\":\{\},\"has_lost_progress\":false\}"
  tab = open_saved_game(saved)
  shown = tab.texts(css(".column"))
  tab.click("Start over")
  expect animals(tab) == ["CYCLE MANGO WAGON", "", ""]
  tab.click("Undo")
  expect tab.texts(css(".column")) == shown and saved_text(tab) == saved
}

fn open_erased_game() -> BrowserTab {
  tab = open_game()
  snip(tab, "PLAN|ET", "k", "com")
  tab.click("Start over")
  tab
}

test "the erased moves are gone once the pool changes or is left, in either tab" {
  set_time_limit(240s)
  (other, tab) = (open_game(), open_erased_game())
  expect tab.is_enabled("Undo") and other.is_disabled("Undo")
  window = if each(true, false) { tab } else { other }
  if each("move", "leave") == "move" {
    window.click("Release Red")
    window.click("Undo")
  } else {
    open_pool(window, "Solo")
    expect tab.is_disabled("Undo")
    open_pool(window, "First snip")
  }

  expect animals(tab) == ["PICNIC PLANET SPADE CANDLE SHELL", "MOON STAR ORBIT VENUS", ""]
  expect tab.is_disabled("Undo")
}

test "so they are after a reload" {
  set_time_limit(120s)
  tab = open_erased_game()
  tab.reload()
  expect tab.is_disabled("Undo")
}

test "they outlast a hint, a look at the pools, and a save that's about another pool" {
  set_time_limit(120s)
  tab = open_erased_game()
  open_pool(tab, "First snip")
  tab.store(:local, "logbook", saved_text(tab).replace(`"best":{}`, `"best":{"paint-box":2}`))
  tab.click("Hint")
  tab.click("Undo")
  expect animals(tab)[2] == "COMET" and tab.count(css(".cutter")) == 0
  expect records(tab) == ["Par 1", "Par 1", "Best 2, par 2"]
}

const red_released = `{"moves":{"first-snip":[{"release":0}]}}`

test "they aren't brought back over moves that this tab has missed" {
  set_time_limit(120s)
  tab = open_erased_game()
  save_unheard(tab, red_released)
  tab.click("Undo")
  expect animals(tab) == ["", "MOON STAR ORBIT VENUS", ""]
  tab.click("Undo")
  expect animals(tab)[2] == "" and tab.is_disabled("Undo")
}

test "Start over offers nothing if it finds that another tab has erased the moves, or left the pool" {
  set_time_limit(120s)
  tab = open_game()
  tab.click("Release Red")
  save_unheard(tab, each("\{\}", saved_text(tab).replace(`"current":""`, `"current":"solo"`)))
  tab.click("Start over")
  expect tab.is_disabled("Undo")
}

test "Start over can be undone when storage is full" {
  set_time_limit(120s)
  tab = open_game()
  tab.click("Release Red")
  tab.set_storage_full(true)
  tab.click("Start over")
  tab.click("Undo")
  expect animals(tab) == ["", "MOON STAR ORBIT VENUS", ""]
}

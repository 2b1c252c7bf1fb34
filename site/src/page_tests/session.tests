import json
import test_tabs { BrowserTab, css }
import ../helpers
import ../pool { Move }
import ./player {
  animals, open_game, open_pool, open_saved_game, records, save_unheard, saved_text, snip,
  streak_in_pools,
}

with test_tabs

const bad_move_in_solo = `{"current":"paint-box","moves":{"two-for-one":[{"snip":{"arm":{"berth":0,"place":1},"at":3,"stump_word":"walrus","piece_word":"piglet"}}],"solo":[{"wobble":1}]},"best":{"first-snip":1,"two-for-one":1,"paint-box":2}}`

const bad_move_and_record = `{"current":"two-for-one","moves":{"two-for-one":[{"snip":{"arm":{"berth":0,"place":1},"at":3,"stump_word":"walrus","piece_word":"piglet"}},{"wobble":1},{"join":[1,0]}]},"best":{"first-snip":"lots","paint-box":2}}`

fn pool_title(tab: BrowserTab) -> Text { tab.texts(css(".eyebrow")).join("") }

fn tells_of_loss(tab: BrowserTab) -> Bool {
  tab.is_visible("Some of your saved progress couldn't be read.")
}

test "an unreadable move in one pool costs the others nothing, and its text is kept" {
  set_time_limit(120s)
  tab = open_saved_game(bad_move_in_solo)
  expect pool_title(tab) == "Paint box" and tells_of_loss(tab)
  expect records(tab) == ["Best 1, par 1", "Best 1, par 1", "Best 2, par 2"]
  snip(tab, "CR|OWN", "eam", "br")
  expect not tells_of_loss(tab)
  tab.reload()
  expect not tells_of_loss(tab)
  expect records(tab) == ["Best 1, par 1", "Best 1, par 1", "Best 2, par 2"]
  open_pool(tab, "Two for one")
  expect animals(tab) == ["OTTER WALRUS ZEBRA HORSE", "PIGLET", ""]
  open_pool(tab, "Solo")
  expect animals(tab) == ["TREASURE", "", ""]
  expect tab.stored(:local, "logbook.unread") == bad_move_in_solo
}

test "a pool keeps its moves up to the first unreadable one, and a bad record goes alone" {
  set_time_limit(120s)
  tab = open_saved_game(bad_move_and_record)
  expect pool_title(tab) == "Two for one" and tells_of_loss(tab)
  expect animals(tab) == ["OTTER WALRUS ZEBRA HORSE", "PIGLET", ""]
  expect tab.count(css(".victory")) == 0
  expect records(tab) == ["Par 1", "Par 1", "Best 2, par 2"]
}

test "a save that's cut short starts afresh, and its text is kept" {
  set_time_limit(120s)
  tab = open_saved_game(bad_move_and_record.first_bytes(60))
  expect pool_title(tab) == "First snip" and tab.is_disabled("Undo") and tells_of_loss(tab)
  open_pool(tab, "Solo")
  expect tab.stored(:local, "logbook.unread") == bad_move_and_record.first_bytes(60)
}

test "whatever saves over damaged text keeps a copy, even if this tab never saw the damage" {
  set_time_limit(240s)
  tab = open_game()
  snip(tab, "PLAN|ET", "k", "com")
  damaged = saved_text(tab).replace(`"best":{}`, `"best":{"solo":"lots"}`)
  save_unheard(tab, damaged)
  match each("Release Red", "Undo", "Start over", "Solo") {
    "Solo" => open_pool(tab, "Solo")
    button => tab.click(button)
  }

  expect saved_text(tab) != damaged and tab.stored(:local, "logbook.unread") == damaged
}

test "a loss is told of in every tab until the next move, whatever comes before that" {
  set_time_limit(240s)
  other = open_game()
  expect not tells_of_loss(other)
  tab = open_saved_game(bad_move_and_record)
  tab.click("Undo")
  open_pool(tab, "First snip")
  tab.reload()
  expect tells_of_loss(tab) and tells_of_loss(other)
  other.click("Release Red")
  expect not tells_of_loss(tab) and not tells_of_loss(other)
  expect tab.stored(:local, "logbook.unread") == bad_move_and_record
}

test "it's told of in a pool that's won, too" {
  set_time_limit(120s)
  tab = open_saved_game(bad_move_and_record.replace(`{"wobble":1},`, ""))
  expect tab.is_visible("You took 1 snip, right on par.") and tells_of_loss(tab)
}

const misspelled_best = `{"bust":{"first-snip":1,"daily-2027-02-27":3,"daily-2027-02-28":3}}`

test "a section that the game doesn't know is a loss, and its text is kept" {
  set_time_limit(120s)
  tab = open_saved_game(misspelled_best)
  expect tells_of_loss(tab)
  tab.reload()
  expect tells_of_loss(tab) and streak_in_pools(tab) == "Streak 0, longest 0"
  tab.click("Release Red")
  expect not tells_of_loss(tab) and tab.stored(:local, "logbook.unread") == misspelled_best
}

test "a section that's only missing is no loss" {
  set_time_limit(120s)
  tab = open_saved_game(misspelled_best.replace("bust", "best"))
  expect not tells_of_loss(tab) and records(tab)[0] == "Best 1, par 1"
  expect streak_in_pools(tab) == "Streak 2, longest 2"
  expect not tells_of_loss(open_saved_game("\{\}"))
}

test "a move that the rules refuse, or a pool that there isn't, is no loss" {
  set_time_limit(120s)
  tab = open_saved_game(each(`{"moves":{"first-snip":[{"release":2}]}}`, `{"current":"atlantis"}`))
  expect pool_title(tab) == "First snip" and tab.is_disabled("Undo") and not tells_of_loss(tab)
  tab.click("Release Red")
  expect tab.stored(:local, "logbook.unread") is none
}

// MANGO has become wanted since this game was played, so it now wins before its last snip.
const mango_day: List<Move> = [
  helpers.snip(0, 0, "cyc|le", "cyclamen", "apple"),
  :join(1, 0),
  helpers.snip(0, 2, "wa|gon", "walnut", "tarragon"),
  :join(1, 0),
  helpers.snip(0, 1, "man|go", "mangrove", "ginkgo"),
]

// The game is cut short, won, or has a refused move at its end. Its record is missing, worse than
// its score, or better.
test "Start over and then Undo leaves any game, and any record, exactly as it was" {
  set_time_limit(240s)
  id = "daily-2027-01-12"
  made = json.encode(mango_day[..each(1, 4, 5)])
  best = each("", "\"{id}\":3", "\"{id}\":1")
  saved = "\{\"current\":\"{id}\",\"moves\":\{\"{id}\":{made}\},\"best\":\{{best}\},\"late_best\":\{\},\"has_lost_progress\":false\}"
  tab = open_saved_game(saved)
  shown = tab.texts(css(".column"))
  tab.click("Start over")
  expect animals(tab) == ["CYCLE MANGO WAGON", "", ""]
  tab.click("Undo")
  expect tab.texts(css(".column")) == shown and saved_text(tab) == saved
}

fn open_erased_game() -> BrowserTab {
  tab = open_game()
  snip(tab, "PLAN|ET", "k", "com")
  tab.click("Start over")
  tab
}

test "the erased moves are gone once the pool changes or is left, in either tab" {
  set_time_limit(240s)
  (other, tab) = (open_game(), open_erased_game())
  expect tab.is_enabled("Undo") and other.is_disabled("Undo")
  window = if each(true, false) { tab } else { other }
  if each("move", "leave") == "move" {
    window.click("Release Red")
    window.click("Undo")
  } else {
    open_pool(window, "Solo")
    expect tab.is_disabled("Undo")
    open_pool(window, "First snip")
  }

  expect animals(tab) == ["PICNIC PLANET SPADE CANDLE SHELL", "MOON STAR ORBIT VENUS", ""]
  expect tab.is_disabled("Undo")
}

test "so they are after a reload" {
  set_time_limit(120s)
  tab = open_erased_game()
  tab.reload()
  expect tab.is_disabled("Undo")
}

test "they outlast a hint, a look at the pools, and a save that's about another pool" {
  set_time_limit(120s)
  tab = open_erased_game()
  open_pool(tab, "First snip")
  tab.store(:local, "logbook", saved_text(tab).replace(`"best":{}`, `"best":{"paint-box":2}`))
  tab.click("Hint")
  tab.click("Undo")
  expect animals(tab)[2] == "COMET" and tab.count(css(".cutter")) == 0
  expect records(tab) == ["Par 1", "Par 1", "Best 2, par 2"]
}

const red_released = `{"moves":{"first-snip":[{"release":0}]}}`

test "they aren't brought back over moves that this tab has missed" {
  set_time_limit(120s)
  tab = open_erased_game()
  save_unheard(tab, red_released)
  tab.click("Undo")
  expect animals(tab) == ["", "MOON STAR ORBIT VENUS", ""]
  tab.click("Undo")
  expect animals(tab)[2] == "" and tab.is_disabled("Undo")
}

test "Start over offers nothing if it finds that another tab has erased the moves, or left the pool" {
  set_time_limit(120s)
  tab = open_game()
  tab.click("Release Red")
  save_unheard(tab, each("\{\}", saved_text(tab).replace(`"current":""`, `"current":"solo"`)))
  tab.click("Start over")
  expect tab.is_disabled("Undo")
}

test "Start over can be undone when storage is full" {
  set_time_limit(120s)
  tab = open_game()
  tab.click("Release Red")
  tab.set_storage_full(true)
  tab.click("Start over")
  tab.click("Undo")
  expect animals(tab) == ["", "MOON STAR ORBIT VENUS", ""]
}

// Saves that are damaged, and those that only look it.
import test_tabs { BrowserTab, css, role }
import ./player {
  animals, counted_days, first_animals, grow_comet, marks, open_calendar, open_game, open_pool,
  open_saved_game, records, save_unheard, saved_text, snip, stay_away, streak_in_pools,
  streak_in_win, win_march_1, with_comet,
}

with test_tabs

const bad_move_in_solo = `{"current":"paint-box","moves":{"two-for-one":[{"snip":{"arm":{"berth":0,"place":1},"at":3,"stump_word":"walrus","piece_word":"piglet"}}],"solo":[{"wobble":1}]},"best":{"first-snip":1,"two-for-one":1,"paint-box":2}}`

const bad_move_and_record = `{"current":"two-for-one","moves":{"two-for-one":[{"snip":{"arm":{"berth":0,"place":1},"at":3,"stump_word":"walrus","piece_word":"piglet"}},{"wobble":1},{"join":[1,0]}]},"best":{"first-snip":"lots","paint-box":2}}`

fn pool_title(tab: BrowserTab) -> Text { tab.texts(css(".eyebrow")).join("") }

fn tells_of_loss(tab: BrowserTab) -> Bool {
  tab.is_visible("Some of your saved progress couldn't be read.")
}

test "an unreadable move in one pool costs the others nothing, and its text is kept" {
  set_time_limit(120s)
  tab = open_saved_game(bad_move_in_solo)
  expect pool_title(tab) == "Paint box" and tells_of_loss(tab)
  expect records(tab) == ["Best 1, par 1", "Best 1, par 1", "Best 2, par 2"]
  snip(tab, "CR|OWN", "eam", "br")
  expect not tells_of_loss(tab)
  tab.reload()
  expect not tells_of_loss(tab)
  expect records(tab) == ["Best 1, par 1", "Best 1, par 1", "Best 2, par 2"]
  open_pool(tab, "Two for one")
  expect animals(tab) == ["OTTER WALRUS ZEBRA HORSE", "PIGLET", ""]
  open_pool(tab, "Solo")
  expect animals(tab) == ["TREASURE", "", ""]
  expect tab.stored(:local, "logbook.unread") == bad_move_in_solo
}

test "a pool keeps its moves up to the first unreadable one, and a bad record goes alone" {
  set_time_limit(120s)
  tab = open_saved_game(bad_move_and_record)
  expect pool_title(tab) == "Two for one" and tells_of_loss(tab)
  expect animals(tab) == ["OTTER WALRUS ZEBRA HORSE", "PIGLET", ""]
  expect tab.count(css(".victory")) == 0
  expect records(tab) == ["Par 1", "Par 1", "Best 2, par 2"]
}

test "a save that's cut short starts afresh, and its text is kept" {
  set_time_limit(120s)
  tab = open_saved_game(bad_move_and_record.first_bytes(60))
  expect pool_title(tab) == "First snip" and tab.is_disabled("Undo") and tells_of_loss(tab)
  open_pool(tab, "Solo")
  expect tab.stored(:local, "logbook.unread") == bad_move_and_record.first_bytes(60)
}

test "whatever saves over damaged text keeps a copy, even if this tab never saw the damage" {
  set_time_limit(240s)
  tab = open_game()
  grow_comet(tab)
  damaged = saved_text(tab).replace(`"best":{}`, `"best":{"solo":"lots"}`)
  save_unheard(tab, damaged)
  match each("Release Red", "Undo", "Start over", "Solo") {
    "Solo" => open_pool(tab, "Solo")
    button => tab.click(button)
  }

  expect saved_text(tab) != damaged and tab.stored(:local, "logbook.unread") == damaged
}

test "a loss is told of in every tab until the next move, whatever comes before that" {
  set_time_limit(240s)
  other = open_game()
  expect not tells_of_loss(other)
  tab = open_saved_game(bad_move_and_record)
  tab.click("Undo")
  open_pool(tab, "First snip")
  tab.reload()
  expect tells_of_loss(tab) and tells_of_loss(other)
  other.click("Release Red")
  expect not tells_of_loss(tab) and not tells_of_loss(other)
  expect tab.stored(:local, "logbook.unread") == bad_move_and_record
}

test "a loss is told of in a pool that's won" {
  set_time_limit(120s)
  tab = open_saved_game(bad_move_and_record.replace(`{"wobble":1},`, ""))
  expect tab.is_visible("You took 1 snip, right on par.") and tells_of_loss(tab)
}

const misspelled_best = `{"bust":{"first-snip":1,"daily-2027-02-27":3,"daily-2027-02-28":3}}`

test "a section that the game doesn't know is a loss, and its text is kept" {
  set_time_limit(120s)
  tab = open_saved_game(misspelled_best)
  expect tells_of_loss(tab)
  tab.reload()
  expect tells_of_loss(tab) and streak_in_pools(tab) == "Streak 0, longest 0"
  tab.click("Release Red")
  expect not tells_of_loss(tab) and tab.stored(:local, "logbook.unread") == misspelled_best
}

test "a section that's only missing is no loss" {
  set_time_limit(120s)
  tab = open_saved_game(misspelled_best.replace("bust", "best"))
  expect not tells_of_loss(tab) and records(tab)[0] == "Best 1, par 1"
  expect streak_in_pools(tab) == "Streak 2, longest 2"
  expect not tells_of_loss(open_saved_game("\{\}"))
}

const misspelled_sections = `{"current":"first-snip","movez":{"first-snip":[{"snip":{"arm":{"berth":0,"place":1},"at":4,"stump_word":"plank","piece_word":"comet"}}]},"best":{"paint-box":2,"daily-2027-02-28":3},"late_bust":{"daily-2027-02-27":3}}`

test "a save's strange sections aren't guessed at, and its others are read" {
  set_time_limit(120s)
  tab = open_saved_game(misspelled_sections)
  expect tab.texts(role(:alert)) == ["Some of your saved progress couldn't be read."]
  expect animals(tab) == first_animals
  expect records(tab)[2] == "Best 2, par 2" and streak_in_pools(tab) == "Streak 1, longest 1"
  open_calendar(tab)
  tab.click("Previous month")
  expect marks(tab, "February 27") == ["tide 0 of 3 pearls", "deep tide 0 of 3 pearls"]
  expect counted_days(tab) == ["28"]
}

const stray_name_in_a_move = `{"moves":{"first-snip":[{"snip":{"arm":{"berth":0,"place":1},"at":4,"stump_word":"plank","piece_word":"comet","stray":1}},{"release":0}]},"best":null,"late_best":{"daily-2027-02-27":3.0}}`

test "a move with a strange name in it is still made, and a late win stays late" {
  set_time_limit(120s)
  tab = open_saved_game(stray_name_in_a_move)
  expect tab.texts(role(:alert)) == ["Some of your saved progress couldn't be read."]
  expect animals(tab) == ["", "MOON STAR ORBIT VENUS", "COMET"]
  expect streak_in_pools(tab) == "Streak 0, longest 0"
  open_calendar(tab)
  tab.click("Previous month")
  expect marks(tab, "February 27") == ["tide 3 of 3 pearls", "deep tide 0 of 3 pearls"]
}

test "a damaged record costs its own day, and no other" {
  set_time_limit(120s)
  tab = open_saved_game(
    `{"best":{"daily-2027-02-25":3,"daily-2027-02-26":"lots","daily-2027-02-27":3,"daily-2027-02-28":3}}`
  )
  expect tab.is_visible("Some of your saved progress couldn't be read.")
  expect streak_in_pools(tab) == "Streak 2, longest 2"
  open_pool(tab, "Today's tide")
  win_march_1(tab)
  tab.reload()
  expect streak_in_pools(tab) == "Streak 3, longest 3"
}

test "a late win doesn't count after damage to it, or to anything round it" {
  set_time_limit(120s)
  tab = open_saved_game(`{"current":"daily-2027-03-01"}`)
  stay_away(tab, 24h)
  win_march_1(tab)
  saved = saved_text(tab)
  late = `"late_best":{"daily-2027-03-01":3}`
  for (sound, damaged) in [
    (late, `"late_best":{"daily-2027-03-01":"lots"}`),
    (late, `"late_best":7`),
    ("late_best", "wobble"),
    (`"best":{}`, `"best":7`),
  ] {
    expect saved.contains(sound)
    tab.store(:local, "logbook", saved.replace(sound, damaged))
    expect streak_in_win(tab) == "Streak 0, longest 0"
  }
}

test "a move that the rules refuse, or a pool that there isn't, is no loss" {
  set_time_limit(120s)
  tab = open_saved_game(each(`{"moves":{"first-snip":[{"release":2}]}}`, `{"current":"atlantis"}`))
  expect pool_title(tab) == "First snip" and tab.is_disabled("Undo") and not tells_of_loss(tab)
  tab.click("Release Red")
  expect tab.stored(:local, "logbook.unread") is none
}

test "a saved move that breaks the rules is left out" {
  set_time_limit(120s)
  tab = open_game()
  grow_comet(tab)
  tab.store(:local, "logbook", saved_text(tab).replace("comet", "earth"))
  tab.reload()
  expect animals(tab) == first_animals
}

// The release of a free berth is refused, though the join after it would have won.
const older_logbook = `{"current":"two-for-one","moves":{"two-for-one":[{"snip":{"arm":{"berth":0,"place":1},"at":3,"stump_word":"walrus","piece_word":"piglet"}},{"release":2},{"join":[1,0]}]},"best":{"first-snip":4}}`

test "a game that an older page saved is played up to its first bad move, and goes on from there" {
  set_time_limit(120s)
  tab = open_game()
  tab.store(:local, "logbook", older_logbook)
  tab.reload()
  expect animals(tab) == ["OTTER WALRUS ZEBRA HORSE", "PIGLET", ""]
  expect records(tab) == ["Best 4, par 1", "Par 1", "Par 2"]
  tab.click("Release Purple")
  expect animals(tab) == ["OTTER WALRUS ZEBRA HORSE", "", ""]
  tab.click("Undo")
  tab.click("Undo")
  expect animals(tab) == ["OTTER WALLET ZEBRA HORSE", "", ""] and tab.is_disabled("Undo")
}

test "saved text that's damaged, or names no pool, opens the first pool" {
  set_time_limit(120s)
  tab = open_game()
  tab.store(
    :local,
    "logbook",
    each(older_logbook.first_bytes(60), `{"current":"daily-2027-02-30"}`),
  )
  tab.reload()
  grow_comet(tab)
  tab.reload()
  expect animals(tab) == with_comet
}

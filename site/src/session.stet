// The game that's being played, and the snip that's being prepared.
import storage
import ./draft { Draft }
import ./game { Game }
import ./growth { Side }
import ./levels { Level, level_with_id, levels }
import ./logbook as book { Logbook }
import ./pool { Arm, Move }
import ./sound
import ./streak { streak_on }
import ./tide { tide_with_id }
import ./today
import ./words { load_lexicon }

const logbook_key = "logbook"

pub var lexicon = load_lexicon()

live logbook =
  storage.slot(logbook_key, Logbook(), from_text: read_save, on.outside_change: catch_up())

// A slot lets its reader refuse a save, and then starts afresh with no word of the loss. Ours never
// does, since even text that's no save at all has to give a logbook that tells of it.
fn read_save(text: Str) -> Logbook? { book.from_text(text) }

live level_id = @logbook.value.current
live moves = @logbook.value.moves.get(@level.id) else []
pub live level = level_with_id(@level_id) else levels[0]
pub live open_tide = tide_with_id(@level.id)
pub live game = @level.start().replayed(@moves, @lexicon)
pub live has_lost_progress = @logbook.value.has_lost_progress
pub live counted_days = @logbook.value.counted_days()
pub live streak = streak_on(today.date.day_number(), @counted_days)
pub var draft: Draft? = none

tested claim if @draft is some(open) { open.fits(@game.pool, @lexicon) and not @game.is_won() }

// The move that brought the pool to this state. It's none after an undo, and after a reload.
pub var latest_move: Move? = none

// Start over leaves an offer to bring back the moves that it erased, which Undo can take. It's this
// tab's own, and the next change to the pool ends it.
type Offer = open(level_id: Text, erased: List<Move>) | taken

var offer: Offer? = none

tested claim if @offer is some(:open(id, _)) { id == @level.id and @moves.is_empty() }

// Whether the pool came to this state by undoing a Start over in this tab.
pub live is_restored = @offer is some(:taken)

pub live can_undo = @offer is some(:open(_, _)) or not @game.moves.is_empty()

// Makes a move, unless the rules refuse it.
pub fn play(move: Move) {
  var next = copy @game
  if not next.play(move, @lexicon) or not save_new_move(next) { return }
  @latest_move = move
  if next.is_won() { sound.play_win() } else { sound.play_move(move) }
}

pub fn undo() {
  if @offer is some(:open(_, erased)) {
    if save_earlier_moves(copy erased) { @offer = :taken }
  } else if not @game.moves.is_empty() {
    _ = save_earlier_moves(copy @game.moves[..@game.moves.size - 1])
  }
}

pub fn start_over() {
  (id, erased) = (copy @level.id, copy @moves)
  if save_earlier_moves([]) and id == @level.id { @offer = :open(id, erased) }
}

// Each pool keeps its own moves, so the player can leave one and come back.
pub fn open(id: Str) {
  if id != @level.id { change_logbook(it => it.open(id)) }
}

// Only a new move can earn a record, or make a day count. This returns false if the tab had missed
// another's moves, and it then shows those instead.
fn save_new_move(next: Game) -> Bool {
  today.refresh()
  (id, seen, date) = (copy @level.id, copy @moves, today.date)
  change_logbook(it => it.keep_new_move(id, seen, next, date))
}

// Undo and Start over go back to moves that the pool has had before, so they earn nothing. This too
// returns false if the tab had missed another's moves.
fn save_earlier_moves(earlier: [Move]) -> Bool {
  (id, seen) = (copy @level.id, copy @moves)
  change_logbook(it => it.replace_moves(id, seen, earlier))
}

// Every change to the logbook is made here. Damaged text is copied before it's written over.
fn change_logbook<R: Owned>(change: pure fn(edit Logbook) -> R) -> R {
  if Storage.get(:local, logbook_key) is some(text) and book.is_damaged(text) {
    _ = Storage.set(:local, "{logbook_key}.unread", text)
  }

  drop_unsaved()
  @logbook.change(change)
}

// Another tab has saved. If that was about another pool, an open offer still stands.
fn catch_up() {
  drop_unsaved(keeps_offer: @offer is some(:open(id, _)) and id == @level.id and @moves.is_empty())
}

// Drops whatever belongs to the pool as it was, since it's about to be different.
fn drop_unsaved(keeps_offer: Bool = false) {
  @draft = none
  @latest_move = none
  if not keeps_offer { @offer = none }
}

pub fn best_snips(id: Str) -> Int? { @logbook.value.record(id) }

pub fn has_moves(id: Str) -> Bool { not (@logbook.value.moves.get(id) else []).is_empty() }

// Picks up an arm to cut, or puts it down if it's the one that's held.
pub fn toggle_arm(arm: Arm) {
  word = @game.pool.word(arm) else return
  @draft = if @draft?.arm == arm or @game.is_won() { none } else { Draft { arm, word } }
}

pub fn choose_cut(arm: Arm, at: Int) {
  if @game.is_won() { return }
  word = @game.pool.word(arm) else return
  cut = @lexicon.offer(word, at) else return

  // Choosing the same cut again keeps what has been typed.
  if @draft?.arm == arm and @draft?.cut == cut { return }
  has_room = @game.pool.free_berth() is not none
  @draft = Draft { arm, word, cut: if has_room { cut } else { none } }
  if has_room { sound.play_cut() }
}

pub fn set_typed(side: Side, text: Str) {
  if edit @draft is some(held) { held.set_typed(side, text) }
}

pub fn cancel() { @draft = none }

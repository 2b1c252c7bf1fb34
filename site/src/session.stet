// The game that's being played, and the snip that's being prepared.
import storage
import ./draft { Draft }
import ./game { Game }
import ./growth { Side }
import ./levels { Level, level_with_id, levels }
import ./logbook as book { Logbook }
import ./pool { Arm, Move }
import ./sound
import ./streak { streak_on }
import ./tide { tide_with_id }
import ./today
import ./words { load_lexicon }

const logbook_key = "logbook"

pub var lexicon = load_lexicon()

live logbook =
  storage.slot(logbook_key, Logbook(), from_text: read_save, on.outside_change: catch_up())

// A slot lets its reader refuse a save, and then starts afresh with no word of the loss. Ours never
// does, since even text that's no save at all has to give a logbook that tells of it.
fn read_save(text: Str) -> Logbook? { book.from_text(text) }

live level_id = @logbook.value.current
live moves = @logbook.value.moves.get(@level.id) else []
pub live level = level_with_id(@level_id) else levels[0]
pub live open_tide = tide_with_id(@level.id)
pub live game = @level.start().replayed(@moves, @lexicon)
pub live has_lost_progress = @logbook.value.has_lost_progress
pub live counted_days = @logbook.value.counted_days()
pub live streak = streak_on(today.date.day_number(), @counted_days)
pub var draft: Draft? = none

tested claim if @draft is some(open) { open.fits(@game.pool, @lexicon) and not @game.is_won() }

// The move that brought the pool to this state. It's none after an undo, and after a reload.
pub var latest_move: Move? = none

// Whether the pool came to this state by undoing a Start over in this tab.
pub var is_restored = false

// The moves that Start over erased in this tab, for as long as Undo can bring them back.
data Erased { level_id: Text, moves: List<Move> }

var erased: Erased? = none

tested claim if @erased is some(offer) { offer.level_id == @level.id and @moves.is_empty() }

pub live can_undo = @erased is not none or not @game.moves.is_empty()

// Makes a move, unless the rules refuse it.
pub fn play(move: Move) {
  var next = copy @game
  if not next.play(move, @lexicon) or not keep(next) { return }
  @latest_move = move
  if next.is_won() { sound.play_win() } else { sound.play_move(move) }
}

pub fn undo() {
  if @erased is some(offer) {
    @is_restored = replace_moves(copy offer.moves)
  } else if not @game.moves.is_empty() {
    _ = replace_moves(copy @game.moves[..@game.moves.size - 1])
  }
}

pub fn start_over() {
  offer = Erased { level_id: @level.id, moves: @moves }
  if replace_moves([]) and offer.level_id == @level.id { @erased = offer }
}

// Returns false if this tab had missed another's moves. It then shows those instead.
fn keep(next: Game) -> Bool {
  drop_unsaved()
  today.refresh()
  (id, seen, date) = (copy @level.id, copy @moves, today.date)
  save(it => it.keep(id, seen, next, date))
}

// The same, for a change that's no new move, and so can't earn a record.
fn replace_moves(next: [Move]) -> Bool {
  drop_unsaved()
  (id, seen) = (copy @level.id, copy @moves)
  save(it => it.replace_moves(id, seen, next))
}

// Each pool keeps its own moves, so the player can leave one and come back.
pub fn open(id: Str) {
  if id == @level.id { return }
  drop_unsaved()
  save(it => it.open(id))
}

// Every change to the logbook is made here. Damaged text is copied before it's written over.
fn save<R: Owned>(change: pure fn(edit Logbook) -> R) -> R {
  if Storage.get(:local, logbook_key) is some(text) and book.is_damaged(text) {
    _ = Storage.set(:local, "{logbook_key}.unread", text)
  }

  @erased = none
  @logbook.change(change)
}

// Another tab has saved, though perhaps nothing about this pool.
fn catch_up() {
  drop_unsaved()
  if @erased?.level_id != @level.id or not @moves.is_empty() { @erased = none }
}

pub fn best_snips(id: Str) -> Int? { @logbook.value.record(id) }

pub fn has_moves(id: Str) -> Bool { not (@logbook.value.moves.get(id) else []).is_empty() }

// Drops whatever belongs to the pool as it was, since it's about to be different.
fn drop_unsaved() {
  @draft = none
  @latest_move = none
  @is_restored = false
}

// Picks up an arm to cut, or puts it down if it's the one that's held.
pub fn toggle_arm(arm: Arm) {
  word = @game.pool.word(arm) else return
  @draft = if @draft?.arm == arm or @game.is_won() { none } else { Draft { arm, word } }
}

pub fn choose_cut(arm: Arm, at: Int) {
  if @game.is_won() { return }
  word = @game.pool.word(arm) else return
  cut = @lexicon.offer(word, at) else return

  // Choosing the same cut again keeps what has been typed.
  if @draft?.arm == arm and @draft?.cut == cut { return }
  has_room = @game.pool.free_berth() is not none
  @draft = Draft { arm, word, cut: if has_room { cut } else { none } }
  if has_room { sound.play_cut() }
}

pub fn set_typed(side: Side, text: Str) {
  if edit @draft is some(held) { held.set_typed(side, text) }
}

pub fn cancel() { @draft = none }

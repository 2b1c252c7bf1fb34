// What the hints remember about one pool. They keep the player on one way to win, since a fresh
// search after each move might set off another way.
import ../game { snip_count }
import ../pool { Move }

// Who chose a move. A move of the player's own keeps the way that was known before it, so that
// whatever is planned afterward goes when the move does.
type Chooser = hint | player(way_before: List<Move>?)

pub type Guide {
  // The game's moves so far, and who chose each.
  moves: List<Move> = [],
  choosers: List<Chooser> = [],
  // The moves that the hints would name from here, if any are known.
  pub readonly way: List<Move>? = none,
  // Whether the player has taken back a move of their own since the last hint.
  is_in_doubt: Bool = false,
  // The moves that had been made when a hint was last asked for.
  asked_at: List<Move>? = none,
}
  claim @choosers.size == @moves.size
  // A hint that's in doubt isn't shown.
  claim if @is_in_doubt { @asked_at is none }

pub fn Guide.new() -> Guide { Guide {} }

// Whether there's a hint to show.
pub fn Guide.is_asked(self) -> Bool { @asked_at == @moves }

// Catches up with the game, whose moves are now these.
pub fn Guide.follow(edit self, moves: [Move]) {
  claim @moves == moves

  while not moves.starts_with(@moves) { @take_back() }
  for move in moves[@moves.size..] { @play(move) }
}

fn Guide.play(edit self, move: Move) {
  is_on_way = @way?.first() == move
  @choosers.push(if is_on_way and @is_asked() { :hint } else { :player(@way) })
  @moves.push(move)
  if is_on_way and edit @way is some(way) { way.remove(0) } else { @way = none }
}

fn Guide.take_back(edit self) {
  (some(move), some(chooser)) = (@moves.pop(), @choosers.pop()) else panic("no move has been made")
  match chooser {
    :hint => @way = @way.map(rest => [move] + rest)
    :player(way_before) => {
      @way = way_before
      @is_in_doubt = true
      @asked_at = none
    }
  }
}

// `search` looks for a way to win from here. It's slow, so it's only called if it's needed.
pub fn Guide.ask(edit self, search: pure fn() -> List<Move>?) {
  // The rest of an earlier plan may be longer than a new one, or shorter.
  if (@way is none or @is_in_doubt) and search() is some(found) and @is_beaten_by(found) {
    @way = found
  }

  @is_in_doubt = false
  @asked_at = @moves
}

fn Guide.is_beaten_by(self, other: [Move]) -> Bool {
  if @way is some(known) { snip_count(other) < snip_count(known) } else { true }
}

// The player makes a move, asks for a hint, takes the move back and asks again. The search would
// find `detour` after the move, and `fresh` before it, as on a page that has just been loaded.
fn way_after_undo(
  guide: Guide,
  move: Move,
  detour: List<Move>?,
  fresh: List<Move>?,
) -> List<Move>? {
  var later = guide
  later.play(move)
  later.ask(() => detour)
  later.take_back()
  later.ask(() => fresh)
  later.way
}

// Having no way to win is worse than having any.
spec fn is_no_longer(way: List<Move>?, other: List<Move>?) -> Bool {
  if other is some(theirs) { way is some(ours) and snip_count(ours) <= snip_count(theirs) }
}

pub proof fn undo_costs_nothing(guide: Guide, move: Move, detour: List<Move>?, fresh: List<Move>?) {
  spec way = way_after_undo(guide, move, detour, fresh)
  spec is_hinted = guide.is_asked() and guide.way?.first() == move
  claim is_no_longer(way, guide.way)
  claim if is_hinted { way == guide.way } else { is_no_longer(way, fresh) }

  // Nothing is left of the plan that was made after the move.
  claim way == guide.way or way == fresh
}

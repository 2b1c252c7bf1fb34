// What the hints remember about one pool. They keep the player on one way to win, since a fresh
// search after each move might set off another way.
import ../game { price, snip_count }
import ../pool { Move }

part proofs/guide

// Who chose a move. A move of the player's own keeps the way that was known before it, so that
// whatever is planned afterward goes when the move does.
type Chooser = hint | player(way_before: List<Move>?)

pub type Guide {
  // The game's moves so far, and who chose each.
  moves: List<Move> = [],
  choosers: List<Chooser> = [],
  // The moves that the hints would name from here, if any are known.
  pub readonly way: List<Move>? = none,
  // Whether the player has taken back a move of their own since the last hint.
  is_in_doubt: Bool = false,
  // The moves that had been made when a hint was last asked for.
  asked_at: List<Move>? = none,
}
  claim @choosers.size == @moves.size
  // A hint that's in doubt isn't shown.
  claim if @is_in_doubt { @asked_at is none }

fn Guide.new() -> Guide {
  claim result.moves == [] and result.way is none and not result.is_asked()

  Guide {}
}

// Whether there's a hint to show.
pub fn Guide.is_asked(self) -> Bool {
  claim result == (@asked_at is some(asked) and asked == @moves)

  @asked_at == @moves
}

// The way that the hints would take if the game went back to its first `count` moves.
spec fn Guide.way_at(self, count: Int) -> [Move]? {
  decreases @moves.size - count

  if not (0 <= count < @moves.size) { return @way }
  match @choosers[count] {
    :hint => [@moves[count]] + try @way_at(count + 1)
    :player(way_before) => way_before
  }
}

// Whether the player chose any of the moves after the first `count`.
spec fn Guide.has_own_move_after(self, count: Int) -> Bool {
  any index in count..@choosers.size { index >= 0 and @choosers[index] != :hint }
}

// What's left of a way after these moves. It's none if they leave it.
spec fn rest_of(way: [Move]?, made: [Move]) -> [Move]? {
  if way is some(known) and known.starts_with(made) { known[made.size..] } else { none }
}

// How many moves two games share before they part.
spec fn shared_count(ours: [Move], theirs: [Move]) -> Int {
  claim 0 <= result <= min(ours.size, theirs.size) and ours[..result] == theirs[..result]
  claim result == min(ours.size, theirs.size) or ours[result] != theirs[result]

  if theirs.starts_with(ours) { ours.size } else { shared_count(ours[..ours.size - 1], theirs) }
}

// Having no way to win is worse than having any.
spec fn is_no_longer(way: [Move]?, other: [Move]?) -> Bool {
  if other is some(theirs) { way is some(ours) and ours.sum(price) <= theirs.sum(price) }
}

// Catches up with the game, whose moves are now these.
fn Guide.follow(edit self, moves: [Move]) {
  spec before = old self
  spec kept = shared_count(before.moves, moves)
  claim @moves == moves and @choosers[..kept] == before.choosers[..kept]

  // Nothing is forgotten about the positions that the game still passes through.
  claim every count in 0..=kept { @way_at(count) == before.way_at(count) }

  // From there the way goes on for as long as the moves keep to it, and no longer.
  claim every count in kept..=moves.size {
    @way_at(count) == rest_of(before.way_at(kept), moves[kept..count])
  }

  // A move counts as hinted if the hint on the screen named it.
  claim every index in kept..moves.size {
    (@choosers[index] == :hint)
      == (@asked_at == moves[..index] and @way_at(index)?.first() == moves[index])
  }

  // Only taking back a move of the player's own hides the hint, and calls for another search.
  claim if before.has_own_move_after(kept) {
    @is_in_doubt and not @is_asked()
  } else {
    @is_in_doubt == before.is_in_doubt and @asked_at == before.asked_at
  }

  // It goes back to where the two games part, and then forward along the new one.
  while not moves.starts_with(@moves) {
    invariant kept <= @moves.size <= before.moves.size
    invariant @moves == before.moves[..@moves.size] and @choosers == before.choosers[..@moves.size]
    invariant every count in 0..=@moves.size { @way_at(count) == before.way_at(count) }
    invariant if before.has_own_move_after(@moves.size) {
      @is_in_doubt
    } else {
      @is_in_doubt == before.is_in_doubt and @asked_at == before.asked_at
    }

    @take_back()
  }

  prove @moves.size == kept
  for done, move in moves[@moves.size..] {
    invariant @moves == moves[..kept + done] and @choosers[..kept] == before.choosers[..kept]
    invariant every count in kept..=kept + done {
      @way_at(count) == rest_of(before.way_at(kept), moves[kept..count])
    }

    @play(move)
  }
}

fn Guide.play(edit self, move: Move) {
  claim @moves == old @moves + [move]
  claim every count in 0..=old @moves.size { @way_at(count) == (old self).way_at(count) }

  is_on_way = @way?.first() == move
  @choosers.push(if is_on_way and @is_asked() { :hint } else { :player(@way) })
  @moves.push(move)
  if is_on_way and edit @way is some(way) { way.remove(0) } else { @way = none }
}

fn Guide.take_back(edit self) {
  claim @moves == (old @moves)[..old @moves.size - 1]
  claim every count in 0..=@moves.size { @way_at(count) == (old self).way_at(count) }

  spec before = self
  (some(move), some(chooser)) = (@moves.pop(), @choosers.pop()) else panic("no move has been made")
  match chooser {
    :hint => @way = @way.map(rest => [move] + rest)
    :player(way_before) => {
      @way = way_before
      @is_in_doubt = true
      @asked_at = none
    }
  }

  prove every count in 0..=@moves.size { @way_at(count) == before.way_at(count) } by {
    earlier_ways_agree(before, self, count, @moves.size)
  }
}

// `search` looks for a way to win from here. It's slow, so it's only called if it's needed.
fn Guide.ask(edit self, search: pure fn() -> List<Move>?) {
  spec before = old self
  claim @is_asked() and @moves == before.moves and @choosers == before.choosers

  // A way that's in no doubt is kept. Any other is only given up for one with fewer snips.
  spec is_kept =
    (before.way is not none and not before.is_in_doubt) or is_no_longer(before.way, search())
  claim @way == if is_kept { before.way } else { search() }

  // A plan reaches back only as far as the player's last own move, so it goes when that move does.
  claim every count in 0..=@moves.size {
    if before.has_own_move_after(count) {
      @way_at(count) == before.way_at(count)
    } else if @way is some(way) {
      @way_at(count) == @moves[count..] + way
    } else {
      @way_at(count) is none
    }
  }

  claim every count in 0..=@moves.size { is_no_longer(@way_at(count), before.way_at(count)) } by {
    earlier_ways_follow(before, self, count)
  }

  // The rest of an earlier plan may be longer than a new one, or shorter.
  if (@way is none or @is_in_doubt) and search() is some(found) and @is_beaten_by(found) {
    @way = found
  }

  @is_in_doubt = false
  @asked_at = @moves
}

fn Guide.is_beaten_by(self, other: [Move]) -> Bool {
  if @way is some(known) { snip_count(other) < snip_count(known) } else { true }
}

// The guide, and while the pool is back at its start, the one that went with its last moves.
pub type Memory { pub readonly guide: Guide = Guide(), erased: Guide? = none }
  claim if @erased is not none { @guide.moves == [] }

pub fn Memory.new() -> Memory { Memory {} }

// Catches up with the game. If the moves that Start over erased come back, so does their guide.
// `is_restored` says that this tab brought them back. Another tab's doing is known by their coming
// back all at once, but a single move that comes back there can't be told from a new one.
pub fn Memory.follow(edit self, moves: [Move], is_restored: Bool = false) {
  claim @guide.moves == moves

  if moves == @guide.moves { return }
  if @erased.take() is some(earlier)
      and earlier.moves == moves
      and (is_restored or moves.size > 1) {
    @guide = earlier
    return
  }

  if not moves.is_empty() { return @guide.follow(moves) }

  // A hint that Start over hides stays hidden, even if the moves come back.
  before = copy @guide
  @guide.follow([])
  @erased = Guide { ..before, is_in_doubt: @guide.is_in_doubt, asked_at: @guide.asked_at }
}

pub fn Memory.ask(edit self, search: pure fn() -> List<Move>?) { @guide.ask(search) }

// What the hints promise over a history of any length. These functions use the guide as the page
// does, through `follow` and `ask` alone. They're only here to be proved, and nothing calls them.
part of guide

// The game goes on to have these further moves, which may take back others, or a hint is asked for
// and the search would find this.
pub type Wander = go(further: List<Move>) | ask(found: List<Move>?)

// The player makes a move, wanders on, takes it all back and asks for a hint. The search would then
// find `fresh`, as on a page that has just been loaded.
pub fn undo_costs_nothing(guide: Guide, move: Move, steps: [Wander], fresh: List<Move>?) -> Guide {
  spec is_hinted = guide.is_asked() and guide.way?.first() == move
  claim is_no_longer(result.way, guide.way)

  // After a move of the player's own, nothing is left of the plans that were made since.
  claim if not is_hinted {
    is_no_longer(result.way, fresh) and (result.way == guide.way or result.way == fresh)
  }

  // A player who follows the hints, and perhaps undoes them, is kept on one way.
  claim if is_hinted and every step in steps { step is :ask(_) } { result.way == guide.way }

  here = guide.moves.size
  moved = guide.moves + [move]
  var later = guide
  later.follow(moved)
  for index, step in steps {
    invariant later.moves.starts_with(moved) and (later.choosers[here] == :hint) == is_hinted
    invariant is_no_longer(later.way_at(here), guide.way)
    invariant if not is_hinted { later.way_at(here) == guide.way }
    invariant if is_hinted and every done in steps[..index] { done is :ask(_) } {
      later.way_at(here) == guide.way and not later.is_in_doubt and later.moves == moved
    }

    match step {
      :go(further) => later.follow(copy moved + further)
      :ask(found) => later.ask(() => found)
    }
  }

  later.follow(guide.moves)
  later.ask(() => fresh)
  later
}

// Two guides that agree on the way after `end` moves, and on those moves, agree before that too.
proof fn earlier_ways_agree(one: Guide, other: Guide, count: Int, end: Int) {
  require 0 <= count <= end <= min(one.moves.size, other.moves.size)
  require one.moves[..end] == other.moves[..end], one.choosers[..end] == other.choosers[..end]
  require one.way_at(end) == other.way_at(end)
  claim one.way_at(count) == other.way_at(count)
  decreases end - count

  if count < end { earlier_ways_agree(one, other, count + 1, end) }
}

// A way that changes here changes the earlier ones only as far back as the player's last own move.
proof fn earlier_ways_follow(before: Guide, after: Guide, count: Int) {
  require 0 <= count <= before.moves.size
  require after.moves == before.moves, after.choosers == before.choosers
  claim if before.has_own_move_after(count) {
    after.way_at(count) == before.way_at(count)
  } else {
    every guide in [before, after] {
      if guide.way is some(way) {
        guide.way_at(count) == guide.moves[count..] + way
      } else {
        guide.way_at(count) is none
      }
    }
  }

  decreases before.moves.size - count

  if count < before.moves.size { earlier_ways_follow(before, after, count + 1) }
}

// What the hints promise over a history of any length. These functions use the guide as the page
// does, through `follow` and `ask` alone. They're only here to be proved, and nothing calls them.
part of guide

import ../../game { Game, is_win, reached }
import ../../growth { Lexicon }
import ../../pool { Pool }
import ../planner

// The game goes on to have these further moves, which may take back others, or a hint is asked for
// and the search would find this.
pub type Wander = go(further: List<Move>) | ask(found: List<Move>?)

// The player makes a move, wanders on, takes it all back and asks for a hint. The search would then
// find `fresh`, as on a page that has just been loaded.
pub fn undo_costs_nothing(guide: Guide, move: Move, steps: [Wander], fresh: List<Move>?) -> Guide {
  spec is_hinted = guide.is_asked() and guide.way?.first() == move
  claim is_no_longer(result.way, guide.way)

  // After a move of the player's own, nothing is left of the plans that were made since.
  claim if not is_hinted {
    is_no_longer(result.way, fresh) and (result.way == guide.way or result.way == fresh)
  }

  // A hinted move that's undone is hinted again, whatever was asked after it.
  claim if is_hinted and every step in steps { step is :ask(_) } { result.way == guide.way }

  here = guide.moves.size
  moved = guide.moves + [move]
  var later = guide
  later.follow(moved)
  for index, step in steps {
    invariant later.moves.starts_with(moved) and (later.choosers[here] == :hint) == is_hinted
    invariant is_no_longer(later.way_at(here), guide.way)
    invariant if not is_hinted { later.way_at(here) == guide.way }
    invariant if is_hinted and every done in steps[..index] { done is :ask(_) } {
      later.way_at(here) == guide.way and not later.is_in_doubt and later.moves == moved
    }

    match step {
      :go(further) => later.follow(copy moved + further)
      :ask(found) => later.ask(() => found)
    }
  }

  later.follow(guide.moves)
  later.ask(() => fresh)
  later
}

// The player makes the move that the hint names, undoes one, or asks and the search would find
// this.
pub type Step = obey | undo | ask(found: List<Move>?)

// Once a hint has given a way, a player who only follows and undoes the hints is kept on it.
pub fn followers_keep_one_way(guide: Guide, steps: [Step]) -> Guide {
  claim if guide.is_asked() and guide.way is some(way) {
    result.way is some(rest) and result.moves + rest == guide.moves + way
  }

  if not guide.is_asked() or guide.way is none { return guide }
  here = guide.moves.size
  var later = guide
  for step in steps {
    invariant later.moves.starts_with(guide.moves) and not later.has_own_move_after(here)
    invariant not later.is_in_doubt and later.way_at(here) == guide.way

    proof earlier_ways_follow(later, later, here)
    match step {
      :obey => if later.is_asked() and later.way?.first() is some(next) {
        later.follow(copy later.moves + [next])
      }
      :undo => if later.moves.size > here { later.follow(copy later.moves[..later.moves.size - 1]) }
      :ask(found) => later.ask(() => found)
    }
  }

  proof earlier_ways_follow(later, later, here)
  later
}

// The saved moves become these, by a move, an undo or another tab, or a hint is asked for.
pub type Event = saved(moves: List<Move>) | ask

// Whatever has happened in a pool, the hints' way is never stale: each of its moves can be made
// from the game as it is now, and the last wins.
pub fn the_way_wins(
  pool: Pool,
  wanted: Set<Text>,
  events: [Event],
  lexicon: Lexicon,
) -> (Game, Guide) {
  claim if result.1.way is some(way) { is_win(result.0, way, lexicon) }

  start = Game(pool, wanted)
  var game = copy start, guide = Guide()
  for event in events {
    invariant guide.moves == game.moves and identical(game.wanted, wanted)
    invariant guide.leads_to_wins(start, lexicon)

    match event {
      :saved(moves) => {
        game = start.replayed(moves, lexicon)
        guide.follow(game.moves)
      }
      :ask => {
        guide.ask(() => planner.plan(game, lexicon))
        prove if guide.way is some(way) { is_win(start, guide.moves + way, lexicon) } by {
          reached_in_two_parts(start, game, guide.way else [], lexicon)
        }
      }
    }
  }

  if guide.way is some(way) {
    proof reached_in_two_parts(start, game, way, lexicon)
  }

  (game, guide)
}

// Each way that's remembered wins from its own position.
spec fn Guide.leads_to_wins(self, start: Game, lexicon: Lexicon) -> Bool {
  every count in 0..=@moves.size {
    if @way_at(count) is some(way) { is_win(start, @moves[..count] + way, lexicon) }
  }
}

proof fn reached_in_two_parts(start: Game, game: Game, way: [Move], lexicon: Lexicon) {
  require game.pool == reached(start, game.moves, lexicon), identical(game.wanted, start.wanted)
  claim reached(start, game.moves + way, lexicon) == reached(game, way, lexicon)

  if way.size > 0 {
    reached_in_two_parts(start, game, way[..way.size - 1], lexicon)
  }
}

// Two guides that agree on the way after `end` moves, and on those moves, agree before that too.
proof fn earlier_ways_agree(one: Guide, other: Guide, count: Int, end: Int) {
  require 0 <= count <= end <= min(one.moves.size, other.moves.size)
  require one.moves[..end] == other.moves[..end], one.choosers[..end] == other.choosers[..end]
  require one.way_at(end) == other.way_at(end)
  claim one.way_at(count) == other.way_at(count)
  decreases end - count

  if count < end { earlier_ways_agree(one, other, count + 1, end) }
}

// A way that changes here changes the earlier ones only as far back as the player's last own move.
proof fn earlier_ways_follow(before: Guide, after: Guide, count: Int) {
  require 0 <= count <= before.moves.size
  require after.moves == before.moves, after.choosers == before.choosers
  claim if before.has_own_move_after(count) {
    after.way_at(count) == before.way_at(count)
  } else {
    every guide in [before, after] {
      if guide.way is some(way) {
        guide.way_at(count) == guide.moves[count..] + way
      } else {
        guide.way_at(count) is none
      }
    }
  }

  decreases before.moves.size - count

  if count < before.moves.size { earlier_ways_follow(before, after, count + 1) }
}

// What the hints promise over a history of any length. These functions use a Memory as the page
// does, through `follow` and `ask` alone. They're only here to be proved, and nothing calls them.
part of guide

import ../../game { Game, is_win, reached }
import ../../growth { Lexicon }
import ../../pool { Pool }
import ../planner

// The game goes on to have these further moves, which may take back others, or a hint is asked for
// and the search would find this.
pub type Wander = go(further: List<Move>) | ask(found: List<Move>?)

// The player makes a move, wanders on, takes it all back and asks for a hint. The search would then
// find `fresh`, as on a page that has just been loaded.
pub fn undo_costs_nothing(
  memory: Memory,
  move: Move,
  steps: [Wander],
  fresh: List<Move>?,
) -> Guide {
  spec is_hinted = memory.guide.is_asked() and memory.guide.way?.first() == move
  claim is_no_longer(result.way, memory.guide.way)

  // After a move of the player's own, nothing is left of the plans that were made since.
  claim if not is_hinted {
    is_no_longer(result.way, fresh) and (result.way == memory.guide.way or result.way == fresh)
  }

  // A hinted move that's undone is hinted again, whatever was asked after it.
  claim if is_hinted and every step in steps { step is :ask(_) } { result.way == memory.guide.way }

  here = memory.guide.moves.size
  moved = memory.guide.moves + [move]
  var later = memory
  later.follow(moved)
  for index, step in steps {
    invariant later.guide.moves.starts_with(moved)
      and (later.guide.choosers[here] == :hint) == is_hinted
    invariant is_no_longer(later.guide.way_at(here), memory.guide.way)
    invariant if not is_hinted { later.guide.way_at(here) == memory.guide.way }
    invariant if is_hinted and every done in steps[..index] { done is :ask(_) } {
      later.guide.way_at(here) == memory.guide.way
        and not later.guide.is_in_doubt
        and later.guide.moves == moved
    }

    match step {
      :go(further) => later.follow(copy moved + further)
      :ask(found) => later.ask(() => found)
    }
  }

  later.follow(memory.guide.moves)
  later.ask(() => fresh)
  later.guide
}

// The player makes the move that the hint names, undoes one, or asks and the search would find
// this.
pub type Step = obey | undo | ask(found: List<Move>?)

// Once a hint has given a way, a player who only follows and undoes the hints is kept on it.
pub fn followers_keep_one_way(memory: Memory, steps: [Step]) -> Guide {
  claim if memory.guide.is_asked() and memory.guide.way is some(way) {
    result.way is some(rest) and result.moves + rest == memory.guide.moves + way
  }

  if not memory.guide.is_asked() or memory.guide.way is none { return memory.guide }
  here = memory.guide.moves.size
  var later = memory
  for step in steps {
    invariant later.guide.moves.starts_with(memory.guide.moves)
      and not later.guide.has_own_move_after(here)
    invariant not later.guide.is_in_doubt and later.guide.way_at(here) == memory.guide.way

    proof earlier_ways_follow(later.guide, later.guide, here)
    match step {
      :obey => if later.guide.is_asked() and later.guide.way?.first() is some(next) {
        later.follow(copy later.guide.moves + [next])
      }
      :undo => if later.guide.moves.size > here {
        later.follow(copy later.guide.moves[..later.guide.moves.size - 1])
      }
      :ask(found) => later.ask(() => found)
    }
  }

  proof earlier_ways_follow(later.guide, later.guide, here)
  later.guide
}

// The player starts over, asks for any number of hints, each with what the search would find, and
// then undoes it. `is_here` is false if that's done in another tab.
pub fn a_slip_costs_nothing(memory: Memory, asks: [List<Move>?], is_here: Bool) -> Guide {
  require memory.guide.moves.size > if is_here { 0 } else { 1 }
  spec guide = memory.guide
  claim result.moves == guide.moves
    and result.choosers == guide.choosers
    and result.way == guide.way

  // As after any Start over, only a move of the player's own hides the hint and calls for a search.
  claim if guide.has_own_move_after(0) {
    result.is_in_doubt and not result.is_asked()
  } else {
    identical(result, guide)
  }

  var later = memory
  later.follow([])
  for found in asks { later.ask(() => found) }

  later.follow(memory.guide.moves, is_restored: is_here)
  later.guide
}

// The saved moves become these, by a move, Undo, Start over or another tab, or a hint is asked for.
pub type Event = saved(moves: List<Move>, is_restored: Bool) | ask

// Whatever has happened in a pool, the hints' way is never stale: each of its moves can be made
// from the game as it is now, and the last wins.
pub fn the_way_wins(
  pool: Pool,
  wanted: Set<Text>,
  known_way: [Move],
  events: [Event],
  lexicon: Lexicon,
) -> (Game, Guide) {
  claim if result.1.way is some(way) { is_win(result.0, way, lexicon) }

  start = Game(pool, wanted)
  var game = copy start, memory = Memory()
  for event in events {
    invariant memory.guide.moves == game.moves and identical(game.wanted, wanted)
    invariant memory.guide.leads_to_wins(start, lexicon)
    invariant if memory.erased is some(erased) { erased.leads_to_wins(start, lexicon) }

    match event {
      :saved(moves, is_restored) => {
        game = start.replayed(moves, lexicon)
        memory.follow(game.moves, is_restored: is_restored)
      }
      :ask => {
        memory.ask(() => planner.plan(game, lexicon, known_way))
        prove if memory.guide.way is some(way) {
          is_win(start, memory.guide.moves + way, lexicon)
        } by {
          reached_in_two_parts(start, game, memory.guide.way else [], lexicon)
        }
      }
    }
  }

  if memory.guide.way is some(way) {
    proof reached_in_two_parts(start, game, way, lexicon)
  }

  (game, memory.guide)
}

// Each way that's remembered wins from its own position.
spec fn Guide.leads_to_wins(self, start: Game, lexicon: Lexicon) -> Bool {
  every count in 0..=@moves.size {
    if @way_at(count) is some(way) { is_win(start, @moves[..count] + way, lexicon) }
  }
}

proof fn reached_in_two_parts(start: Game, game: Game, way: [Move], lexicon: Lexicon) {
  require game.pool == reached(start, game.moves, lexicon), identical(game.wanted, start.wanted)
  claim reached(start, game.moves + way, lexicon) == reached(game, way, lexicon)

  if way.size > 0 {
    reached_in_two_parts(start, game, way[..way.size - 1], lexicon)
  }
}

// Two guides that agree on the way after `end` moves, and on those moves, agree before that too.
proof fn earlier_ways_agree(one: Guide, other: Guide, count: Int, end: Int) {
  require 0 <= count <= end <= min(one.moves.size, other.moves.size)
  require one.moves[..end] == other.moves[..end], one.choosers[..end] == other.choosers[..end]
  require one.way_at(end) == other.way_at(end)
  claim one.way_at(count) == other.way_at(count)
  decreases end - count

  if count < end { earlier_ways_agree(one, other, count + 1, end) }
}

// A way that changes here changes the earlier ones only as far back as the player's last own move.
proof fn earlier_ways_follow(before: Guide, after: Guide, count: Int) {
  require 0 <= count <= before.moves.size
  require after.moves == before.moves, after.choosers == before.choosers
  claim if before.has_own_move_after(count) {
    after.way_at(count) == before.way_at(count)
  } else {
    every guide in [before, after] {
      if guide.way is some(way) {
        guide.way_at(count) == guide.moves[count..] + way
      } else {
        guide.way_at(count) is none
      }
    }
  }

  decreases before.moves.size - count

  if count < before.moves.size { earlier_ways_follow(before, after, count + 1) }
}

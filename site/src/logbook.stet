// What's kept between visits, and the rules for its records and counted days. Only moves are saved,
// so a saved game can't break the rules of play. salvage.stet reads a logbook from saved text.
import json { Json }
import time { Date }
import ./game { Game, price }
import ./pool { Move }
import ./tide { Tide, tide_with_id }

part proofs/logbook
part salvage

pub type Logbook {
  // The id of the pool that's open.
  pub readonly current: Text = "",
  // The moves so far, and the fewest snips that have won, by each pool's id.
  pub readonly moves: Map<Text, List<Move>> = Map(),
  pub readonly best: Map<Text, Int> = Map(),
  // A tide's wins on other dates than its own go here instead. So a tide that's in `best` was won
  // on its day, in older saves too, and there's no mark of lateness for damage to take away.
  pub readonly late_best: Map<Text, Int> = Map(),
  // Whether part of a save couldn't be read, and the player has made no move since.
  pub readonly has_lost_progress: Bool = false,
}
  // A record never gets worse, and only a win changes one.
  claim every method {
    every pool, record in old @best { @best.get(pool) is some(now) and now <= record }
  }
  claim every method {
    every pool, record in old @late_best { @late_best.get(pool) is some(now) and now <= record }
  }
  claim every method except [keep_new_move] {
    identical(@best, old @best) and identical(@late_best, old @late_best)
  }
  // Only a move takes away the news of a loss.
  claim every method except [keep_new_move] { @has_lost_progress == old @has_lost_progress }
  // A new record is the score of its own pool's moves.
  claim every method {
    every pool, record in @best {
      (old @best).get(pool) == record
        or (@moves.get(pool) is some(kept) and kept.sum(price) == record)
    }
  }
  claim every method {
    every pool, record in @late_best {
      (old @late_best).get(pool) == record
        or (@moves.get(pool) is some(kept) and kept.sum(price) == record)
    }
  }

pub Logbook is Json

pub fn Logbook.new() -> Logbook { Logbook {} }

// The fewest snips that have won a pool, on any date.
pub fn Logbook.record(self, id: Str) -> Int? {
  claim result == @best.get(id) or result == @late_best.get(id)
  claim if @best.get(id) is some(snips) { result is some(least) and least <= snips }
  claim if @late_best.get(id) is some(snips) { result is some(least) and least <= snips }

  late = @late_best.get(id) else return @best.get(id)
  min(late, @best.get(id) else late)
}

// Whether one of a day's pools was won on that day.
pub spec fn Logbook.counts(self, day: Date) -> Bool {
  @best.has(Tide { date: day, depth: :ordinary }.id())
    or @best.has(Tide { date: day, depth: :deep }.id())
}

// The numbers of the days that count toward the streak.
pub fn Logbook.counted_days(self) -> Set<Int> {
  claim every day: Date { result.has(day.day_number()) == @counts(day) }
  claim every number in result {
    any day: Date { day.day_number() == number }
  }

  var days = Set<Int>()
  for id, _ in @best {
    invariant every tide: Tide {
      if @best.has(tide.id()) and not _rest.has(tide.id()) { days.has(tide.date.day_number()) }
    }

    invariant every number in days {
      any day: Date { day.day_number() == number and @counts(day) }
    }

    if tide_with_id(id) is some(tide) { days.add(tide.date.day_number()) }
  }

  days
}

pub fn Logbook.open(edit self, id: Str) {
  claim @current == id and identical(@moves, old @moves)

  @current = id
}

// `seen` is the pool's moves as the caller last read them. If another tab has changed them since,
// this returns false.
pub fn Logbook.replace_moves(edit self, id: Str, seen: [Move], moves: [Move]) -> Bool {
  claim result == (((old @moves).get(id) else []) == seen)
  claim if result {
    @moves.get(id) is some(kept) and kept == moves
  } else {
    identical(self, old self)
  }

  claim every other: Text { other == id or @moves.get(other) == (old @moves).get(other) }
  claim @current == old @current

  if (@moves.get(id) else []) != seen { return false }
  @moves[id] = moves
  true
}

// Keeps a pool's moves after a new one and, if they win, its record. It's one step, so both go
// under the same id. Like `replace_moves`, it returns false if the caller has missed a change.
pub fn Logbook.keep_new_move(edit self, id: Str, seen: [Move], game: Game, today: Date) -> Bool {
  claim result == (((old @moves).get(id) else []) == seen)
  claim if result {
    @moves.get(id) is some(kept) and kept == game.moves
  } else {
    identical(self, old self)
  }

  claim every other: Text { other == id or @moves.get(other) == (old @moves).get(other) }
  claim @current == old @current
  claim if result { not @has_lost_progress }

  // Nobody is given a score that they didn't make, here or in another pool.
  claim if result and game.is_won() {
    @record(id) is some(now) and now <= game.snips()
  } else {
    identical(@best, old @best) and identical(@late_best, old @late_best)
  }

  claim @record(id) == game.snips() or @record(id) == (old self).record(id)
  claim every other: Text {
    other == id
      or (@best.get(other) == (old @best).get(other)
        and @late_best.get(other) == (old @late_best).get(other))
  }

  // Winning one of today's pools makes today count.
  spec is_todays = id == Tide { date: today, depth: :ordinary }.id()
    or id == Tide { date: today, depth: :deep }.id()
  claim @counts(today) == ((old self).counts(today) or (result and game.is_won() and is_todays))

  // No move takes a day away, or makes up for one that was missed.
  claim every day: Date { day == today or @counts(day) == (old self).counts(day) }

  if not @replace_moves(id, seen, game.moves) { return false }
  @has_lost_progress = false
  if game.is_won() {
    snips = game.snips()
    is_late = tide_with_id(id) is some(tide) and tide.date != today
    edit records = if is_late { @late_best } else { @best }
    records[id] = min(snips, records.get(id) else snips)
  }

  true
}

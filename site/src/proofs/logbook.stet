// A promise about several calls in a row. It's only here to be proved, and nothing calls it.
part of logbook

// Start over and then Undo leaves every pool's moves and every record as they were.
pub fn survives_starting_over(logbook: Logbook, id: Str) -> Logbook {
  claim every pool: Text {
    (result.moves.get(pool) else []) == (logbook.moves.get(pool) else [])
  }

  claim identical(result.best, logbook.best) and identical(result.late_best, logbook.late_best)
  claim result.current == logbook.current

  erased = logbook.moves.get(id) else []
  var later = logbook
  _ = later.replace_moves(id, erased, [])
  _ = later.replace_moves(id, [], erased)
  later
}

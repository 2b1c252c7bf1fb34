import ./helpers { day, long_win, short_win }
import ./levels { levels }
import ./words { load_lexicon }

// The logbook takes any game for any pool, so these are games of First snip, in one snip or two.
fn Logbook.win(edit self, id: Str, snips: Int, today: Date) {
  game = levels[0].start().replayed(if snips == 1 { short_win } else { long_win }, load_lexicon())
  expect @keep_new_move(id, copy (@moves.get(id) else []), game, today)
}

test "a tide that's won early or late has a record, but not among the wins on the day" {
  var logbook = Logbook()
  id = each("daily-2027-03-02", "deep-2027-03-02")
  logbook.win(id, 1, day(each("2027-03-01", "2027-03-03")))
  expect logbook.record(id) == 1 and logbook.best.is_empty()
}

test "a tide's record is the better of its wins on the day and later, and the first is kept" {
  var logbook = Logbook()
  (on_the_day, later) = each((1, 2), (2, 1))
  logbook.win("deep-2027-03-02", on_the_day, day("2027-03-02"))
  logbook.win("deep-2027-03-02", later, day("2027-03-03"))
  expect logbook.record("deep-2027-03-02") == 1
  expect logbook.best.get("deep-2027-03-02") == on_the_day
}

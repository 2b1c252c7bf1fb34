// Cuts, moves and dates for any test. Steps on the page are in page_tests/player.tests.
import time { Date }
import ./growth { Cut }
import ./pool { Arm, Move, Snip }

// A cut is written as the stump, a bar and the piece, as in "plan|et".
pub fn cut_of(text: Str) -> Cut {
  (stump, some(piece)) = text.cut('|') else panic("{text} has no bar")
  Cut { stump, piece }
}

pub fn snip_move(berth: Int, place: Int, cut: Str, stump_word: Str, piece_word: Str) -> Move {
  :snip(Snip { arm: Arm { berth, place }, at: cut_of(cut).stump.size, stump_word, piece_word })
}

// These win First snip in par.
pub const comet_snip = snip_move(0, 1, "plan|et", "plank", "comet")
pub const short_win: List<Move> = [comet_snip, :join(2, 1)]

// The same win, after a snip that's wasted.
pub const long_win: List<Move> =
  [snip_move(0, 3, "cand|le", "candy", "apple"), :release(2)] + short_win

pub fn day(text: Str) -> Date { Date.parse(text) else panic("{text} is no date") }

// Day 0 is January 1, 2027.
pub fn numbered_day(number: Int) -> Date {
  day("2027-01-01").plus_days(number) else panic("there's no day {number}")
}

// From the calendar's first day to a thousand years after 2027.
pub type DayNumber = Int where -365 <= it <= 365_000

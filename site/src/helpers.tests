import ./pool { Arm, Move, Snip }

// A snip, written as the stump, a bar and the piece, and then the two words that grow.
pub fn snip(berth: Int, place: Int, cut: Str, stump_word: Str, piece_word: Str) -> Move {
  at = cut.find('|') else panic("{cut} has no bar")
  :snip(Snip { arm: Arm { berth, place }, at, stump_word, piece_word })
}

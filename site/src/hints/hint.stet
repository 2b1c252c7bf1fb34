// Hints. The first press says which move to make, and for a snip the second spells out the words.
import ../advice { instruction }
import ../draft { new_letters }
import ../panel/cutter
import ../pool { Move, Snip }
import ../session
import ./guide { Memory }
import ./planner

// By each pool's id.
var memories = Map<Text, Memory>()

live memory = {
  var latest = @memories.get(session.level.id) else Memory()
  latest.follow(session.game.moves, is_restored: session.is_restored)
  latest
}

live guide = @memory.guide

tested claim if @guide.way is some(way) { session.game.is_won_by(way, session.lexicon) }

// The guide has to see every move that's made or taken back, whichever tab did it.
task keep_up {
  restart on session.level.id, session.game.moves

  @memories[session.level.id] = @memory
}

live planned: Move? = @guide.way?.first()

// What the hint says, if one has been asked for since the last move.
pub live message: Text? = if @guide.is_asked() { describe(@planned) } else { none }

// The hinted snip, once its cut is open.
live open_snip: Snip? = if @guide.is_asked()
    and @planned is some(:snip(snip))
    and session.draft is some(open)
    and open.arm == snip.arm
    and open.cut?.stump.size == snip.at {
  snip
} else {
  none
}

pub live can_spell = @open_snip is not none

pub fn ask() {
  if @open_snip is some(snip) { return spell(copy snip) }
  (game, lexicon, known_way) = (session.game, session.lexicon, session.level.known_way)
  var asked = copy @memory
  asked.ask(() => planner.plan(game, lexicon, known_way))
  @memories[session.level.id] = asked
  if @planned is some(:snip(snip)) { cutter.begin_cut(snip.arm, snip.at) } else { session.cancel() }
}

fn spell(snip: Snip) {
  cut = copy (session.draft?.cut else return)
  session.set_typed(:stump, new_letters(cut, :stump, snip.stump_word))
  session.set_typed(:piece, new_letters(cut, :piece, snip.piece_word))
  cutter.begin_cut(snip.arm, snip.at)
}

fn describe(move: Move?) -> Text {
  match move {
    none => "No way to win turned up from here. Undo, or start over."
    some(:snip(snip)) => describe_snip(snip)
    some(other) => "{instruction(other)}."
  }
}

fn describe_snip(snip: Snip) -> Text {
  word = (session.game.pool.word(snip.arm) else "").upper_ascii()
  wanted = session.game.wanted
  "Snip {word} after {word.first_bytes(snip.at)}. {outlook(wanted.has(snip.stump_word), wanted.has(snip.piece_word))}"
}

table outlook(is_stump_wanted: Bool, is_piece_wanted: Bool) -> Str {
  true  | true  => "Both parts can grow into wanted words."
  true  | false => "The stump can grow into a wanted word."
  false | true  => "The loose piece can grow into a wanted word."
  false | false => "It's a stepping stone to a better cut."
}

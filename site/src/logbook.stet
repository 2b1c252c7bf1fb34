// What's kept between visits. Only moves are saved, so a saved game can't break the rules.
import json { Json }
import ./pool { Move }

pub data Logbook is Json {
  // The id of the pool that's open.
  current: Text = "",
  // The moves so far, and the fewest snips that have won, by each pool's id.
  moves: Map<Text, List<Move>> = Map(),
  best: Map<Text, Int> = Map(),
}

pub fn Logbook.record_win(edit self, id: Str, snips: Int) {
  // A record never gets worse.
  claim every other, record in old @best { @best.get(other) is some(now) and now <= record }
  claim @best.get(id) is some(now) and now <= snips

  @best[id] = min(snips, @best.get(id) else snips)
}

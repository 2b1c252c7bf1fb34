// Each day's second pool, where par needs a stepping stone. It's the same for everyone.
import random
import time { Date }
import ./daily_stock { Stock, load_stocks, shortest_arm, stock_on, words_in }
import ./growth { Side }
import ./levels { Level }
import ./pool { Arm, Move, Snip }
import ./sprout { Sprout, sprout_from }
import ./subjects { Subject }
import ./tide { Depth, Tide }
import ./words

// An arm that gives three wanted words in two snips. The `first` gives one, and on the other side
// a stepping stone, which the `second` cuts.
data Route { first: Sprout, stone_side: Side, second: Sprout }

fn Route.arm(self) -> Text { @first.cut.word() }

fn Route.prizes(self) -> List<Text> {
  prize = if @stone_side == :stump { @first.piece_word } else { @first.stump_word }
  [prize, @second.stump_word, @second.piece_word]
}

pub fn level_on(date: Date) -> Level {
  // The word list and the subjects can be mended, so a day's pool mustn't depend on them.
  claim never uses words.load_lexicon
  claim never uses Subject.words

  stocks = load_stocks()
  stock = stock_on(date, stocks)
  pairs = pairs_for(stock, stocks)
  level_of(date, stock.subject, pairs[pair_number(date, stocks.size, pairs.size)])
}

// The subjects take the days in turn, and each takes its pairs in turn.
fn pair_number(date: Date, subject_count: Int, pair_count: Int) -> Int {
  date.day_number().floor_div(subject_count).floor_mod(pair_count)
}

// One of twelve subjects has at most 31 days in a year, so that many pairs are enough.
pub proof fn a_year_repeats_no_pair(one: Date, other: Date, pair_count: Int) {
  require pair_count >= 31
  claim if one != other
      and one.year == other.year
      and one.day_number().floor_mod(12) == other.day_number().floor_mod(12) {
    pair_number(one, 12, pair_count) != pair_number(other, 12, pair_count)
  }
}

fn level_of(date: Date, subject: Subject, pair: (Route, Route)) -> Level {
  Level {
    id: Tide { date, depth: :deep }.id(),
    title: "The deep tide of {date}",
    subject,
    animals: ["{pair.0.arm()} {pair.1.arm()}"],
    room: 2,
    par: Depth.deep.par,
    tip: "These arms won't give two wanted words at once, so par needs a stepping stone. Grow an unwanted word that cuts better, and then snip that.",
    known_way: way_through(pair.0, pair.1),
  }
}

// Each loose piece joins the first starfish, until the last isn't needed. A stump regrows in its
// arm's place, and a piece that joins takes the next place that's free.
fn way_through(one: Route, other: Route) -> List<Move> {
  (one_arm, other_arm) = (0, 1)

  // Place 3 goes to the piece of `one`'s second snip, which isn't cut again.
  (one_piece, other_piece) = (2, 4)
  [
    snip_at(one_arm, one.first),
    :join(1, 0),
    snip_at(if one.stone_side == :stump { one_arm } else { one_piece }, one.second),
    :join(1, 0),
    snip_at(other_arm, other.first),
    :join(1, 0),
    snip_at(if other.stone_side == :stump { other_arm } else { other_piece }, other.second),
  ]
}

fn snip_at(place: Int, sprout: Sprout) -> Move {
  Sprout { cut, stump_word, piece_word } = sprout
  :snip(Snip { arm: Arm { berth: 0, place }, at: cut.stump.size, stump_word, piece_word })
}

// Every two arms whose six wanted words all differ, in an order that never changes.
fn pairs_for(stock: Stock, stocks: [Stock]) -> List<(Route, Route)> {
  routes = routes_to(stock, stocks)
  prizes = routes.map(route => route.prizes())
  var pairs = List<(Route, Route)>()
  for later in 0..routes.size {
    for earlier in 0..later {
      if Set.of(prizes[earlier] + prizes[later]).size == 6 {
        pairs.push((routes[earlier], routes[later]))
      }
    }
  }

  var rng = random.new(0)
  rng.shuffle(edit pairs)
  pairs
}

// Arms and stepping stones come from the other subjects, whose words a player can picture.
fn routes_to(stock: Stock, stocks: [Stock]) -> List<Route> {
  claim every route in result { is_stubborn(route.arm(), stock.with_latecomers()) }

  (prizes, wanted) = (stock.words.keys(), stock.with_latecomers())
  others = words_in(stocks).keys().filter(word => not wanted.has(word))
  var seconds = Map<Text, Sprout>()
  for word in others {
    if sprout_from(word, prizes, prizes) is some(sprout) { seconds[word] = sprout }
  }

  stones = seconds.keys()
  var routes = List<Route>()
  for arm in others {
    if arm.size < shortest_arm or has_double_cut(arm, wanted) { continue }
    if route_from(arm, prizes, stones, seconds) is some(route) { routes.push(route) }
  }

  routes
}

fn route_from(arm: Str, prizes: [Text], stones: [Text], seconds: Map<Text, Sprout>) -> Route? {
  claim if result is some(route) { route.arm() == arm }

  if sprout_from(arm, prizes, stones) is some(first) {
    return Route { first, stone_side: :piece, second: try seconds.get(first.piece_word) }
  }

  first = try sprout_from(arm, stones, prizes)
  Route { first, stone_side: :stump, second: try seconds.get(first.stump_word) }
}

// It isn't wanted, and wherever it's cut, at most one part can grow into a wanted word.
spec fn is_stubborn(arm: Str, wanted: [Text]) -> Bool {
  not wanted.has(arm) and every at in 1..arm.size {
    (every word in wanted {
      word.size <= at or not word.bytes.starts_with(arm.bytes[..at])
    })
      or every word in wanted {
        word.size <= arm.size - at or not word.bytes.ends_with(arm.bytes[at..])
      }
  }
}

fn has_double_cut(arm: Str, wanted: [Text]) -> Bool {
  claim result or wanted.has(arm) or is_stubborn(arm, wanted)

  for at in 1..arm.size {
    if wanted.any(word => word.size > at and word.bytes.starts_with(arm.bytes[..at]))
        and wanted.any(
          word => word.size > arm.size - at and word.bytes.ends_with(arm.bytes[at..])
        ) {
      return true
    }
  }

  false
}

import codec
import sha256 { sha256 }
import ./daily_stock { subject_on }
import ./game { snip_count }
import ./growth { Lexicon, split }
import ./helpers { DayNumber, numbered_day }
import ./ordinary
import ./words { load_lexicon }

// A word that's wanted only since the pool was drawn can end the game early.
fn expect_won_in_par(level: Level, lexicon: Lexicon) {
  expect level.par == 4 and snip_count(level.known_way) == 4
  expect level.start().replayed(level.known_way, lexicon).is_won()
}

// Whatever its date, a deep tide is one of these pairs.
test "every deep tide that there can be has two different arms, and can be won in par" {
  set_time_limit(240s)
  (lexicon, stocks) = (load_lexicon(), load_stocks())
  expect Set.of(stocks.map(stock => stock.subject)).size == 12 and stocks.size == 12
  for stock in stocks {
    var seen = Set<List<Text>>()
    for pair in pairs_for(stock, stocks) {
      level = level_of(numbered_day(0), stock.subject, pair)
      arms = level.start().pool.words()
      expect arms.size == 2 and arms[0] != arms[1] and seen.add(arms.sorted())
      expect_won_in_par(level, lexicon)
    }

    expect seen.size >= 31
  }
}

test "by the game's own rules, no arm was wanted when it was drawn, or gave two wanted words" {
  set_time_limit(120s)
  stocks = load_stocks()
  for stock in stocks {
    wanted = Lexicon { words: Set.of(stock.with_latecomers()) }
    for route in routes_to(stock, stocks) {
      expect not wanted.words.has(route.arm()) and wanted.offered_cuts(route.arm()) == []
    }
  }
}

test "any date's deep tide has its day's subject, and room for two" (number: DayNumber) {
  set_time_limit(120s)
  date = numbered_day(number)
  level = level_on(date)
  expect level.subject == ordinary.level_on(date).subject and level.subject == subject_on(date)
  expect level.title == "The deep tide of {date}"
  expect level.start().pool.berths.map(berth => berth?.arms.size else 0) == [2, 0]
  expect_won_in_par(level, load_lexicon())
}

fn outline(date: Date) -> Text {
  level = level_on(date)
  "{level.subject.name} {level.start().pool.words().sorted().join(" ")} {level.par}"
}

// Players have games in these pools. If a digest differs, mend the code, and leave the digest.
test "no two deep tides of a leap year are alike, and they stay as they were drawn" {
  set_time_limit(240s)
  outlines = List.filled_by(366, day => outline(numbered_day(365 + day)))
  expect Set.of(outlines).size == 366
  expect codec.hex(sha256(outlines.join("\n")))
    == "c0545b89bf88110c1ba16ab1887435c8b50a9f846b12c891d50fa3297bdbac3c"
}

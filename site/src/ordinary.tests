import codec
import sha256 { sha256 }
import ./growth { Lexicon }
import ./helpers { DayNumber, day, numbered_day }
import ./levels { level_with_id }
import ./pool { Arm, Snip }
import ./words { load_lexicon }

// An arm that's wanted only since the day was drawn can save a snip, so there it's par or better.
fn expect_won_in_par(date: Date, lexicon: Lexicon) {
  (level, stocks) = (level_on(date), load_stocks())
  var game = level.start()
  gold_count = game.progress()
  expect not game.pool.words().any(word => stock_on(date, stocks).words.has(word))
  for place, sprout in sprouts_on(date, stocks) {
    if game.is_won() { break }
    Sprout { cut, stump_word, piece_word } = sprout
    snip = Snip { arm: Arm { berth: 0, place }, at: cut.stump.size, stump_word, piece_word }
    expect game.play(:snip(snip), lexicon)
    if place < 2 { expect game.play(:join(1, 0), lexicon) }
  }

  expect game.is_won()
  expect game.snips() == level.par or (gold_count > 0 and game.snips() < level.par)
}

test "each ordinary tide of a year can be won in par" {
  set_time_limit(120s)
  lexicon = load_lexicon()
  for number in 0..366 { expect_won_in_par(numbered_day(number), lexicon) }
}

test "the ordinary tides of days long gone and far ahead can be won in par" {
  expect_won_in_par(Date { year: each(1, 1969, 9999), month: 12, day: 31 }, load_lexicon())
}

test "any day's ordinary tide can be won in par, and is found again by its id" (number: DayNumber) {
  set_time_limit(120s)
  date = numbered_day(number)
  expect_won_in_par(date, load_lexicon())
  expect level_with_id(level_on(date).id) == level_on(date)
}

test "a day's pool is found again by its id, and differs from the next with its subject" {
  level = level_on(day("2027-01-01"))
  later = level_on(day("2027-01-13"))
  expect level_with_id(level.id) == level
  expect later.subject == level.subject and later.animals != level.animals
  expect level_with_id(each("daily-2027-02-30", "daily-")) is none
}

fn outline(date: Date) -> Text {
  level = level_on(date)
  "{level.id} {level.subject.name} {level.animals.join("/")} {level.par}"
}

test "the days keep their pools, though words have been added since" {
  expect outline(day("2027-01-08")) == "daily-2027-01-08 birds chile rowan heaven 3"
  expect outline(day("2027-01-09")) == "daily-2027-01-09 weather steer straw waist 3"
  expect outline(day("2027-01-12")) == "daily-2027-01-12 garden cycle mango wagon 3"
  expect outline(day("2027-03-01")) == "daily-2027-03-01 garden peacock apron tango 3"
}

fn digest_of_days(days_apart: Int) -> Text {
  dates = List.filled_by(365, index => numbered_day(index * days_apart))
  codec.hex(sha256(dates.map(date => "{outline(date)}\n").join("")))
}

// Players have games in these pools. If a digest differs, mend the code, and leave the digest.
test "each day of 2027 keeps its ordinary tide, as does a sample of the next thousand years" {
  set_time_limit(120s)
  expect digest_of_days(1) == "d8649720970332e8d4d7ac62d574a57f8459e3ac606a8af107c12014230dd5cf"
  expect digest_of_days(997) == "f66dddf0c3b7a6f1c6f45d3bc0586ec5a52bde98ade751afda879bf06c3e456b"
}

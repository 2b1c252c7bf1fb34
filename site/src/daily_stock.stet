// The words that both of a day's pools are drawn from. They're the subjects as they once were.
//
// Never edit daily_stock.txt or anything here that says what's drawn. Any change can redraw the
// days, and players have games in them. Words are mended in words/ instead.
import time { Date }
import ./subjects { Subject }
import ./words { word_set }

// The subjects and their words when the ordinary tides were drawn.
const stock_text: Str = embed "daily_stock.txt"

// What the subjects had gained since then, when the deep tides were drawn.
table latecomers(subject: Subject) -> Str {
  :garden  => "banana mango orange"
  :produce => "nut"
  else     => ""
}

// A shorter word leaves too few cuts to choose from.
pub const shortest_arm = 5

pub data Stock { subject: Subject, words: Set<Text> }

pub fn Stock.with_latecomers(self) -> List<Text> {
  @words.keys() + word_set(latecomers(@subject)).keys()
}

pub fn load_stocks() -> List<Stock> {
  stock_text.split_text("\n\n").map(paragraph => {
    (name, some(list)) = paragraph.cut(':') else panic("a stock has no subject")
    subject = Subject.from_name(name) else panic("{name} isn't a subject")
    Stock { subject, words: word_set(list) }
  })
}

pub fn words_in(stocks: [Stock]) -> Set<Text> {
  var found = Set<Text>()
  for stock in stocks { found.add_all(stock.words) }

  found
}

pub fn stock_on(date: Date, stocks: [Stock]) -> read Stock {
  stocks[date.day_number().floor_mod(stocks.size)]
}

pub fn subject_on(date: Date) -> Subject { stock_on(date, load_stocks()).subject }

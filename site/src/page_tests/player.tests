// Steps and questions that the page's tests share. This is the only file here with no tests.
import test_tabs { BrowserTab, css, open_blank_tab, wait }
import ../helpers { cut_of }
import ../picture/point { Point }

// --- Opening the page, and its save ---

// These tests don't watch the animation, so a few frames are enough.
pub fn open_game() -> BrowserTab {
  tab = open_blank_tab()
  tab.set_frame_rate(4)
  tab.visit("/")
  tab
}

pub fn open_saved_game(text: Str) -> BrowserTab {
  tab = open_game()
  tab.store(:local, "logbook", text)
  tab.reload()
  tab
}

// It's 23:58 on March 1 there, and 07:58 on March 2 in UTC.
pub fn open_late_in_los_angeles() -> BrowserTab {
  tab = open_blank_tab()
  tab.set_time_zone("America/Los_Angeles")
  tab.set_frame_rate(4)
  wait(22h + 58m)
  tab.visit("/")
  open_pool(tab, "Today's tide")
  expect animals(tab)[0] == "PEACOCK APRON TANGO"
  tab
}

// A hidden tab has no frames, so hours pass quickly.
pub fn stay_away(tab: BrowserTab, time: Duration) {
  tab.hide()
  wait(time)
  tab.show()
}

pub fn saved_text(tab: BrowserTab) -> Text {
  tab.stored(:local, "logbook") else panic("nothing was saved")
}

// A tab that the browser has frozen isn't told of what another tab saves.
pub fn save_unheard(tab: BrowserTab, text: Str) {
  tab.store(:local, "logbook", text, is_heard: false)
}

// It was saved before there was a calendar, with three records and a game begun on February 28.
pub const older_february = `{"current":"first-snip","moves":{"daily-2027-02-28":[{"snip":{"arm":{"berth":0,"place":0},"at":2,"stump_word":"pontoon","piece_word":"rocket"}}]},"best":{"daily-2027-02-24":3,"daily-2027-02-25":5,"daily-2027-02-26":6}}`

// Four days of February count, and the 26th was won late.
pub const counted_february = `{"current":"first-snip","best":{"daily-2027-02-24":3,"daily-2027-02-25":3,"daily-2027-02-27":3,"deep-2027-02-28":4},"late_best":{"daily-2027-02-26":3}}`

// --- The panel ---

// The cut is written as in "PLAN|ET".
pub fn choose_cut(tab: BrowserTab, cut: Str) {
  tab.click(css(".arms .arm", text: cut_of(cut).word()))
  tab.click("Snip after {cut_of(cut).stump}")
}

pub fn type_both(tab: BrowserTab, stump: Str, piece: Str) {
  tab.type("Stump", stump)
  tab.type("Loose piece", piece)
}

pub fn snip(tab: BrowserTab, cut: Str, stump: Str, piece: Str) {
  choose_cut(tab, cut)
  type_both(tab, stump, piece)
  tab.click("Grow both")
}

// The words of each starfish in the panel.
pub fn animals(tab: BrowserTab) -> List<Text> {
  ["red", "purple", "blue"].map(color => tab.texts(css(".species-{color} .arms .arm")).join(" "))
}

pub fn figures(tab: BrowserTab) -> List<Text> { tab.texts(css("#progress, #snips")) }

pub fn verdicts(tab: BrowserTab) -> List<Text> { tab.texts(css(".verdict")) }

pub fn streak_in_win(tab: BrowserTab) -> Text { tab.texts(css(".victory .streak")).join("") }

// --- Hints ---

pub fn hint_text(tab: BrowserTab) -> Text { tab.texts(css(".hint")).join("") }

// Makes the move that the hint on the screen names.
pub fn obey(tab: BrowserTab) {
  if hint_text(tab).starts_with("Snip") {
    tab.click("Spell it")
    tab.click("Grow both")
  } else {
    tab.click(hint_text(tab).replace(".", ""))
  }
}

pub fn follow_one_hint(tab: BrowserTab) {
  tab.click("Hint")
  obey(tab)
}

// Follows the hints until the pool is won, and returns what's said of the score.
pub fn follow_hints(tab: BrowserTab) -> Text {
  for _ in 0..20 {
    if tab.count(css(".victory")) == 1 { break }
    follow_one_hint(tab)
  }

  tab.texts(css(".victory [role=status]")).join("")
}

// --- Pools, and the calendar ---

pub fn open_pool(tab: BrowserTab, title: Str) {
  tab.click("Pools")
  tab.click(css(".pools button", showing: title))
}

// What the list of pools says of the first three.
pub fn records(tab: BrowserTab) -> List<Text> {
  tab.click("Pools")
  shown = tab.texts(css(".pools button:not(.tide) span small"))
  tab.click("Close")
  shown[..3]
}

pub fn streak_in_pools(tab: BrowserTab) -> Text {
  tab.click("Pools")
  shown = tab.texts(css(".chooser .streak")).join("")
  tab.click("Close")
  shown
}

pub fn open_calendar(tab: BrowserTab) {
  tab.click("Pools")
  tab.click("Tide calendar")
}

pub fn month_shown(tab: BrowserTab) -> Text { tab.texts(css("#month")).join("") }

pub fn day_button(day: Str) -> Text { css(".day", showing: "{day},") }

// What a day shows of its tide, and of its deep tide.
pub fn marks(tab: BrowserTab, day: Str) -> List<Text> {
  tab.name_of(day_button(day)).split(',').list()[2..].map(mark => Text(mark.trim()))
}

// The days that show a check mark. A screen reader has to be told of just the same ones.
pub fn counted_days(tab: BrowserTab) -> List<Text> {
  shown = tab.texts(css(".day:has(.counted) b"))
  (month, _) = month_shown(tab).cut(' ')
  expect shown == tab.texts(css(".day b")).filter(day => {
    tab.name_of(day_button("{month} {day}")).ends_with(", counts toward the streak")
  })

  shown
}

// --- The canvas ---

// The pixel of the canvas at a point of the pool, which is fitted to 890 by 810 units.
pub fn pixel_of(tab: BrowserTab, spot: Point) -> Point {
  box = tab.bounding_box(css("#pool"))
  Point { x: box.width, y: box.height } / 2.0 + spot * min(box.width / 890.0, box.height / 810.0)
}

// The middle of each berth.
pub const red = Point { x: -205.0, y: -140.0 }
pub const purple = Point { x: 205.0, y: -140.0 }
pub const blue = Point { x: 0.0, y: 180.0 }

// A starfish with one arm has its body a little to the left of its berth.
pub fn lone_body(berth: Point) -> Point { berth - Point { x: 35.0 } }

// --- Moves in First snip ---

// First snip's starfish at the start, and once COMET has grown.
pub const first_animals: List<Text> = [
  "PICNIC PLANET SPADE CANDLE SHELL",
  "MOON STAR ORBIT VENUS",
  "",
]

pub const with_comet: List<Text> = [
  "PICNIC PLANK SPADE CANDLE SHELL",
  "MOON STAR ORBIT VENUS",
  "COMET",
]

pub fn grow_comet(tab: BrowserTab) { snip(tab, "PLAN|ET", "k", "com") }

pub fn win_first_snip(tab: BrowserTab) {
  grow_comet(tab)
  tab.click("Join Blue to Purple")
}

// This snip is no help, and fills the pool.
pub fn grow_apple(tab: BrowserTab) { snip(tab, "CAND|LE", "y", "app") }

pub fn waste_a_snip(tab: BrowserTab) {
  grow_apple(tab)
  tab.click("Release Blue")
}

// --- Moves in March 1's ordinary tide ---

pub fn begin_march_1(tab: BrowserTab) {
  snip(tab, "PEAC|OCK", "h", "heml")
  tab.click("Join Purple to Red")
  snip(tab, "APR|ON", "icot", "lem")
  tab.click("Join Purple to Red")
}

pub fn finish_march_1(tab: BrowserTab) { snip(tab, "TAN|GO", "sy", "gink") }

pub fn win_march_1(tab: BrowserTab) {
  begin_march_1(tab)
  finish_march_1(tab)
}

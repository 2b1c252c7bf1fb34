// Clicks, drags and touches on the canvas.
import test_tabs { BrowserTab, css, wait }
import ../picture/point { Point, polar }
import ./player {
  animals, blue, grow_apple, grow_comet, lone_body, open_game, open_pool, pixel_of, purple, red,
  snip,
}

with test_tabs

const sea = Point { x: 420.0, y: 360.0 }

fn point_at(tab: BrowserTab, target: Point) {
  pixel = pixel_of(tab, target)
  tab.point_at(css("#pool"), pixel.x, pixel.y)
}

// Presses at one spot and moves to another, without letting go.
fn hold(tab: BrowserTab, from: Point, to: Point) {
  point_at(tab, from)
  tab.pointer_down()
  point_at(tab, to)
}

fn drag(tab: BrowserTab, from: Point, to: Point) {
  hold(tab, from, to)
  tab.pointer_up()
}

// A label is a dark bar above the pointer.
fn has_label(tab: BrowserTab, spot: Point) -> Bool {
  wait(1s)
  pixel = pixel_of(tab, spot)
  color = tab.color_at(css("#pool"), pixel.x, pixel.y - 49.0)
  color.a > 200 and max(color.r, color.b) < 90
}

// The spot after some letters of an arm of Red's that points this many degrees below the level.
// Letters begin 27 units out, and are 20 wide.
fn on_red(degrees: F64, letters: F64) -> Point {
  red + polar(degrees.to_radians(), 27.0 + 20.0 * letters)
}

// The way that PLANET points.
const planet = -18.0

test "a click on an arm makes the nearest cut that's offered" {
  set_time_limit(120s)
  tab = open_game()
  drag(tab, on_red(planet, 3.3), on_red(planet, 3.4))
  expect tab.texts(css(".spelling b")) == ["PLA", "NET"] and tab.is_focused("Stump")
  tab.type("Stump", "y")
  drag(tab, on_red(planet, 2.0), on_red(planet, 2.0))
  expect tab.value("Stump") == "y"
  tab.press("escape")
  wait(3s)
  drag(tab, on_red(planet, 5.2), on_red(planet, 5.2))
  expect tab.texts(css(".spelling b")) == ["PLAN", "ET"]
}

test "a click on an arm in a full pool makes no cut, and says why" {
  set_time_limit(120s)
  tab = open_game()
  grow_apple(tab)
  wait(3s)
  drag(tab, on_red(planet, 4.0), on_red(planet, 4.0))
  expect tab.has_text(css(".cutter"), "There's no room for a loose piece.")
  expect tab.count(css(".spelling")) == 0
}

test "a starfish that's dropped on another joins it, if their arms fit" {
  set_time_limit(120s)
  tab = open_game()
  grow_comet(tab)
  wait(3s)
  before = animals(tab)
  drag(tab, blue, red)
  expect animals(tab) == before
  wait(3s)
  drag(tab, blue, purple)
  expect animals(tab)[1..] == ["MOON STAR ORBIT VENUS COMET", ""]
}

fn open_with_parsnip() -> BrowserTab {
  tab = open_game()
  open_pool(tab, "Tight squeeze")
  snip(tab, "PAR|ROT", "snip", "car")
  wait(3s)
  tab
}

test "a starfish joins on the last letter of PARSNIP or CAPTAIN, as it does further in" {
  set_time_limit(120s)
  tab = open_with_parsnip()
  spot = each(on_red(0.0, 6.5), on_red(-72.0, 6.5), on_red(0.0, 5.5))
  hold(tab, lone_body(purple), spot)
  expect has_label(tab, spot)
  tab.pointer_up()
  expect animals(tab) == ["CAPTAIN PARSNIP LETTER CARROT", "", ""]
}

test "a starfish doesn't join in the water beyond another's tip" {
  set_time_limit(120s)
  tab = open_with_parsnip()
  tip = red + Point { x: 184.0 }
  water = (tip + lone_body(purple)) / 2.0
  hold(tab, lone_body(purple), water)
  expect not has_label(tab, water)
  tab.pointer_up()
  expect animals(tab) == ["CAPTAIN PARSNIP LETTER", "CARROT", ""]
}

test "the end of the longest arm takes a drop too, and joins only if the arms fit" {
  set_time_limit(120s)
  tab = open_game()
  snip(tab, "PLAN|ET", "kton", "com")
  wait(3s)
  hold(tab, lone_body(blue), on_red(planet, 7.5))
  expect has_label(tab, on_red(planet, 7.5))
  tab.pointer_up()
  expect animals(tab) == ["PICNIC PLANKTON SPADE CANDLE SHELL", "MOON STAR ORBIT VENUS", "COMET"]

  open_pool(tab, "Two broods")
  snip(tab, "CAR|ROT", "dinal", "par")
  wait(3s)
  hold(tab, lone_body(blue), on_red(-36.0, 7.5))
  expect has_label(tab, on_red(-36.0, 7.5))
  tab.pointer_up()
  expect animals(tab) == ["CARDINAL MAGNET PARROT", "JUNGLE CACTUS", ""]
}

test "a starfish that's dragged out to sea is released, unless it's the last" {
  set_time_limit(120s)
  tab = open_game()
  drag(tab, on_red(planet, 3.0), blue)
  expect tab.count(css(".cutter")) == 0 and tab.is_disabled("Undo")
  wait(3s)
  drag(tab, red, sea)
  drag(tab, purple, sea)
  expect animals(tab) == ["", "MOON STAR ORBIT VENUS", ""]
}

test "Escape calls off a drag" {
  set_time_limit(120s)
  tab = open_game()
  hold(tab, red, sea)
  tab.press("escape")
  tab.pointer_up()
  expect tab.is_disabled("Undo")
}

test "a drag that began in one pool releases nothing in the next" {
  set_time_limit(120s)
  (tab, other) = (open_game(), open_game())
  point_at(tab, red)
  tab.pointer_down()
  open_pool(other, "Two broods")
  point_at(tab, sea)
  tab.pointer_up()
  expect animals(tab) == ["CARROT MAGNET", "JUNGLE CACTUS", ""]
}

test "a press that's let go after the pool is won opens no cut" {
  set_time_limit(120s)
  tab = open_game()
  grow_comet(tab)
  wait(3s)
  point_at(tab, on_red(planet, 3.0))
  tab.pointer_down()
  tab.press_in("Join Blue to Purple", "enter")
  tab.pointer_up()
  expect tab.count(css(".victory")) == 1 and tab.count(css(".cutter")) == 0
}

test "any change to the pool calls off a click or a drag" {
  set_time_limit(240s)
  tab = open_game()
  grow_apple(tab)
  wait(3s)
  point_at(tab, on_red(planet, 3.0))
  tab.pointer_down()
  if each(false, true) { point_at(tab, sea) }
  tab.press_in(each("Release Blue", "Join Blue to Purple", "Undo", "Start over"), "enter")
  before = tab.screen()
  tab.pointer_up()
  expect tab.screen() == before
}

test "an interrupted touch does nothing, and a second finger doesn't take over" {
  set_time_limit(120s)
  tab = open_game()
  (start, other, end) = (pixel_of(tab, red), pixel_of(tab, purple), pixel_of(tab, sea))
  tab.finger_down(css("#pool"), start.x, start.y)
  tab.finger_move(css("#pool"), end.x, end.y)
  tab.cancel_touch()
  expect tab.is_disabled("Undo")

  wait(3s)
  tab.finger_down(css("#pool"), start.x, start.y)
  tab.finger_down(css("#pool"), other.x, other.y, finger: 2)
  tab.finger_move(css("#pool"), end.x, end.y, finger: 2)
  tab.finger_up(finger: 2)
  expect tab.is_disabled("Undo")
  tab.finger_move(css("#pool"), end.x, end.y)
  tab.finger_up()
  expect animals(tab) == ["", "MOON STAR ORBIT VENUS", ""]
}

// The blade is a white line that reaches past the arm, at the cut that a click would make.
fn has_blade(tab: BrowserTab, letters: F64) -> Bool {
  pixel = pixel_of(tab, on_red(planet, letters) + polar(72.0.to_radians(), 38.0))
  tab.color_at(css("#pool"), pixel.x, pixel.y).a > 200
}

test "hovering shows where a click would cut, unless the pool is full" {
  set_time_limit(120s)
  tab = open_game()
  point_at(tab, on_red(planet, 0.8))
  wait(1s)
  expect [1.0, 2.0, 3.0, 4.0].map(letters => has_blade(tab, letters)) == [false, true, false, false]
  expect tab.count(css("#pool.cutting")) == 1
  grow_apple(tab)
  wait(3s)
  point_at(tab, on_red(planet, 2.0))
  wait(1s)
  expect not has_blade(tab, 2.0) and tab.count(css("#pool.cutting")) == 0
}

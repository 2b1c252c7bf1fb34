// The mouse or finger on the canvas. A click on an arm snips it, and a drag joins or releases.
import ./advice { instruction }
import ./growth { split }
import ./panel/cutter
import ./picture/hand { Grip, Touch, nearest_cut, touch_at }
import ./picture/layout { Viewport }
import ./picture/point { Point }
import ./picture/scene { Scene }
import ./pool { Arm, Move }
import ./session

pub var hover: Touch? = none
pub var grip: Grip? = none
var spot = Point {}
var corner = Point {}

// A touch names a berth, where there may be another starfish once the pool has changed.
task forget_on_change {
  restart on session.level.id, session.game.moves

  forget()
}

// The arm that a click would pick, and how far along it the pointer is.
pub live aim: (Arm, F64)? = if @hover is some(:arm(arm, distance))
    and @grip?.is_drag != true
    and not is_severed(arm) {
  (arm, distance)
} else {
  none
}

live aimed_word = if @aim is some((arm, _)) { session.game.pool.word(arm) } else { none }
live has_room = session.game.pool.free_berth() is not none

pub live offered: List<Int> = if @has_room {
  session.lexicon.offered_cuts(@aimed_word else "")
} else {
  []
}

pub live aimed_cut = if @aim is some((_, distance)) {
  nearest_cut(@offered, distance)
} else {
  none
}

// This goes by the scene as it is now, since an arm can move under a pointer that's still.
fn drop(scene: Scene) -> Move? { (try @grip).drop(session.game.pool, scene.bodies, @corner) }

// What to say beside the pointer, and where that is.
pub fn label(scene: Scene) -> (Point, Text)? {
  if drop(scene) is some(move) { return (@spot, drop_label(move)) }
  (@spot, cut_label((try @aimed_word).upper_ascii()))
}

// The cut that's being worked on. A stray click there shouldn't wipe what has been typed.
fn is_severed(arm: Arm) -> Bool {
  session.draft is some(open) and open.arm == arm and open.cut is not none
}

fn drop_label(move: Move) -> Text {
  if session.game.pool.after(move, session.lexicon) is not none { return instruction(move) }
  if move is :release(_) { "The last one has to stay" } else { "Too many arms to join" }
}

fn cut_label(word: Str) -> Text {
  if @aimed_cut is some(at) and split(word, at) is some(cut) { return "{cut.stump} / {cut.piece}" }
  if @has_room { "{word} can't be cut" } else { "No room to snip {word}" }
}

fn locate(event: PointerEvent, scene: Scene) {
  viewport = Viewport { width: event.width, height: event.height }
  @spot = viewport.to_pool(Point { x: event.x, y: event.y })
  @corner = viewport.corner()
  @hover = touch_at(scene.bodies, @spot)
}

pub fn press(event: PointerEvent, scene: Scene) {
  if event.button != 0 or is_second_finger(event) { return }
  locate(event, scene)
  @grip = @hover.map(touch => Grip { pointer: event.id, touch, start: @spot, spot: @spot })
}

pub fn follow(event: PointerEvent, scene: Scene) {
  if is_second_finger(event) { return }
  locate(event, scene)
  if edit @grip is some(held) { held.move_to(@spot) }
}

pub fn let_go(event: PointerEvent, scene: Scene) {
  if is_second_finger(event) { return }
  (held, move) = (copy @grip, drop(scene))
  forget()
  if move is some(chosen) {
    session.play(chosen)
  } else if held is some(Grip { touch: :arm(arm, distance), is_drag: false, .. }) {
    snip_near(arm, distance)
  }
}

// An arm that has no cut is still picked up, so that the panel can say why.
fn snip_near(arm: Arm, distance: F64) {
  word = session.game.pool.word(arm) else return
  if is_severed(arm) { return }
  if nearest_cut(session.lexicon.offered_cuts(word), distance) is some(at) {
    cutter.begin_cut(arm, at)
  } else {
    session.toggle_arm(arm)
    Window.scroll_into_view("cutter")
  }
}

fn is_second_finger(event: PointerEvent) -> Bool {
  @grip is some(held) and held.pointer != event.id
}

pub fn leave() { @hover = none }

pub fn forget() {
  @hover = none
  @grip = none
}

// What the pointer is on, and what letting go of it would do.
import ../pool { Arm, Move, Pool }
import ./body { Body }
import ./layout
import ./point { Point }

// These are generous, since a finger is wider than an arm.
const body_reach = 30.0
const arm_reach = 34.0
const drop_reach = 150.0
const sea_reach = 250.0

// A press that travels less than this is a click.
const least_drag = 18.0

pub type Touch = body(berth: Int) | arm(arm: Arm, distance: F64)

pub fn Touch.berth(self) -> Int {
  match self {
    :body(berth) => berth
    :arm(arm, _) => arm.berth
  }
}

pub fn touch_at(bodies: [Body?], spot: Point) -> Touch? {
  for resident in bodies {
    if resident is some(body) and touch_on(body, spot) is some(touch) { return touch }
  }

  none
}

fn touch_on(body: Body, spot: Point) -> Touch? {
  if body.figure.role is not (:resident | :patient(_)) { return none }
  offset = spot - body.position
  if offset.length() < body_reach { return :body(body.berth) }

  // In the frame of the nearest arm, x runs along it and y across it.
  frames =
    List.filled_by(body.lengths.size, place => (place, offset.rotated(-body.arm_angle(place))))
  (place, local) = try frames.max_by(((_, turned)) => turned.x)
  if local.y.abs() > arm_reach or local.x > body.lengths[place] + 10.0 { return none }
  if place >= body.figure.limbs.size { return :body(body.berth) }
  :arm(Arm { berth: body.berth, place }, local.x)
}

// Of the cuts that are offered, the nearest to a point that's this far along the arm.
pub fn nearest_cut(offered: [Int], distance: F64) -> Int? {
  offered.min_by(at => (layout.gap_distance(at) - distance).abs())
}

// One pointer's hold on a starfish, from when it's pressed until it's let go.
pub data Grip { pointer: Int, touch: Touch, start: Point, spot: Point, is_drag: Bool = false }

pub fn Grip.move_to(edit self, spot: Point) {
  @spot = spot
  if (spot - @start).length() > least_drag { @is_drag = true }
}

// The move that dropping the starfish here asks for. `corner` is where the channel is.
pub fn Grip.drop(self, pool: Pool, bodies: [Body?], corner: Point) -> Move? {
  if not @is_drag { return none }
  from = @touch.berth()
  if (@spot - corner).length() < sea_reach { return :release(from) }
  for into in 0..pool.berths.size {
    is_over = (@spot - layout.berths[into]).length() < drop_reach
    if is_over and into != from and pool.berths[into] is not none { return :join(from, into) }
  }

  // A long arm reaches out of its berth, and can even meet another starfish's.
  touched = bodies
    .filter_map(body => body)
    .filter(body => body.berth != from and touch_on(body, @spot) is not none)
  :join(from, (try touched.min_by(body => distance_to(body, @spot))).berth)
}

// How far a spot is from the middle line of the nearest arm.
fn distance_to(body: Body, spot: Point) -> F64 {
  var least = (spot - body.position).length()
  for place, length in body.lengths {
    local = (spot - body.position).rotated(-body.arm_angle(place))
    least = min(least, (local - Point { x: local.x.clamp(0.0, length) }).length())
  }

  least
}

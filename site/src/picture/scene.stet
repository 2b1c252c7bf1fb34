// Everything in the pool that moves because of the game. It only follows the game, and never
// changes it or holds it up.
import math { tau }
import random { Rng }
import ../pool { Arm, Move }
import ./body { Body, share }
import ./figure { Figure }
import ./hand { Grip }
import ./layout
import ./point { Point, polar }

// A starfish that has left its berth, but can still be seen on its way.
pub data Leaver { body: Body, destination: Point, final_size: F64, age: F64 = 0.0 }

pub data Bubble { position: Point, velocity: Point, radius: F64, is_gold: Bool, age: F64 = 0.0 }

const leaver_seconds = 2.0
pub const bubble_seconds = 1.4

pub type Scene {
  pub readonly bodies: List<Body?>,
  pub readonly leavers: List<Leaver> = [],
  pub readonly bubbles: List<Bubble> = [],
  rng: Rng = random.new(5),
}

pub fn Scene.new(figures: [Figure?]) -> Scene {
  Scene {
    bodies: List.filled_by(
      figures.size,
      berth => figures[berth].map(figure => Body.at_rest(berth, figure)),
    ),
  }
}

// Takes on new figures. `cause` is the move that changed them, if one did, and `sea` is where a
// released starfish goes.
pub fn Scene.show(edit self, figures: [Figure?], cause: Move?, sea: Point) {
  for berth, shown in figures {
    if shown is some(figure) {
      @show_figure(berth, figure)
    } else if @bodies[berth].take() is some(body) {
      @leavers.push(departure(body, cause, sea))
    }
  }
}

fn Scene.show_figure(edit self, berth: Int, figure: Figure) {
  previous = copy @bodies[berth]
  if previous?.figure == figure { return }
  if figure.role is :loose(arm, at) and previous?.figure.role != figure.role {
    return @sever(berth, figure, arm, at)
  }

  body = previous else {
    @bodies[berth] = Body { ..Body.at_rest(berth, figure), size: 0.0 }
    return
  }

  @bodies[berth] = Body { ..body, figure }
  for place, limb in figure.limbs {
    if limb.is_wanted and body.figure.gilding_of(place) == 0.0 {
      @fizz(body.along(place, figure.length_of(place) * 0.7), 12, 110.0, is_gold: true)
    }
  }

  if figure.role == :champion { @fizz(figure.position(berth), 90, 620.0, is_gold: true) }
}

// The piece starts out just where its letters were on the arm.
fn Scene.sever(edit self, berth: Int, figure: Figure, arm: Arm, at: Int) {
  var piece = Body.at_rest(berth, figure)
  if copy @bodies[arm.berth] is some(parent) {
    added = figure.limbs[0].letters.count(letter => letter.is_new)
    piece.position = parent.along(arm.place, layout.gap_distance(at) - layout.gap_distance(added))
    piece.angle = parent.arm_angle(arm.place)
    @fizz(parent.along(arm.place, layout.gap_distance(at)), 14, 130.0)
  }

  @bodies[berth] = piece
}

fn departure(body: Body, cause: Move?, sea: Point) -> Leaver {
  (destination, final_size) = if body.figure.role is :loose(arm, _) {
    (layout.berths[arm.berth], 0.0)
  } else {
    match cause {
      some(:join(_, into)) => (layout.berths[into], 0.0)
      some(:release(_)) => (sea, 0.4)
      else => (body.position, 0.0)
    }
  }

  Leaver { body, destination, final_size }
}

fn Scene.fizz(edit self, position: Point, count: Int, speed: F64, is_gold: Bool = false) {
  for _ in 0..count {
    velocity = polar(@rng.float() * tau, speed * (0.2 + @rng.float()))
    @bubbles.push(Bubble { position, velocity, radius: 2.5 + 5.0 * @rng.float(), is_gold })
  }
}

// A starfish that's being dragged follows the grip, and the others go to their berths.
pub fn Scene.advance(edit self, seconds: F64, grip: Grip?) {
  for edit resident in @bodies {
    if edit resident is some(body) {
      body.settle(seconds)
      if grip is some(held) and held.is_drag and held.touch.berth() == body.berth {
        body.position = body.figure.position(body.berth) + held.spot - held.start
      }
    }
  }

  for edit leaver in @leavers { leaver.advance(seconds) }

  for edit bubble in @bubbles {
    bubble.age += seconds
    bubble.position += (bubble.velocity - Point { y: 25.0 }) * seconds
    bubble.velocity = bubble.velocity * (1.0 - share(1.8, seconds))
  }

  @leavers.retain(leaver => leaver.age < leaver_seconds)
  @bubbles.retain(bubble => bubble.age < bubble_seconds)
}

fn Leaver.advance(edit self, seconds: F64) {
  @age += seconds

  // One that's bound for the sea has far to go, so it's given longer.
  is_swimming = @final_size > 0.0
  @body.position += (@destination - @body.position)
    * share(if is_swimming { @age * 2.5 } else { 7.0 }, seconds)
  @body.size += (@final_size - @body.size) * share(if is_swimming { 1.0 } else { 5.0 }, seconds)
  if is_swimming { @body.angle += seconds * 1.5 }
}

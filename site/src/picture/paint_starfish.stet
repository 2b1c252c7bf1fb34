// Paints one starfish.
import browser
import math { pi }
import ../species { Species, species_in }
import ../starfish { place_count }
import ./body { Body }
import ./figure { Limb }
import ./layout
import ./pen { Pen, add_blob, add_circle, fill_blob, fill_circle, font_family, placed }
import ./point { Point, polar }

// How far from the middle two neighboring arms meet.
const waist = 43.0

// The line down the middle of an arm, in a frame where the arm points along the x axis.
data Spine { length: F64, curl: F64 }

fn spine_of(body: Body, place: Int, seconds: F64) -> Spine {
  phase = F64(place) * 2.4 + F64(body.berth) * 1.3
  Spine { length: body.lengths[place], curl: 0.00034 * (seconds * 0.8 + phase).sin() }
}

// The point that's `along` the spine and `aside` from it.
fn Spine.point(self, along: F64, aside: F64 = 0.0) -> Point {
  Point { x: along, y: @curl * along * along + aside }
}

fn Spine.half_width(self, along: F64) -> F64 {
  share = (along / @length).clamp(0.0, 1.0)
  (31.0 - 18.5 * share) * min(@length / 75.0, 1.0)
}

fn Spine.outline(self) -> List<Point> {
  root = min(31.0, @length * 0.7)
  stops = [0.25, 0.6, 0.93].map(share => root + (@length - root) * share)
  [polar(-layout.arm_spacing / 2.0, waist * min(0.4 + @length / 140.0, 1.0))]
    + stops.map(along => @point(along, -@half_width(along)))
    + [@point(@length + 7.0)]
    + stops.reversed().map(along => @point(along, @half_width(along)))
}

// The corners of a starfish's skin, from its middle.
pub fn outline_of(body: Body, seconds: F64) -> List<Point> {
  var outline = List<Point>()
  for place in 0..place_count {
    corners = spine_of(body, place, seconds).outline()
    outline.append(corners.map(corner => corner.rotated(body.arm_angle(place))))
  }

  outline
}

pub fn paint_starfish(pen: Pen, body: Body, seconds: F64) {
  spines = List.filled_by(place_count, place => spine_of(body, place, seconds))
  species = species_in(body.berth)
  placed(pen, body.position, 0.0, () => {
    pen.scale(body.size, body.size)
    for place in body.figure.limbs.size..place_count {
      if body.figure.role is :loose(_, _) { break }
      placed(pen, Point {}, body.arm_angle(place), () => paint_empty_place(pen))
    }

    paint_skin(pen, outline_of(body, seconds), species)
    pen.clip()
    for place, spine in spines {
      placed(pen, Point {}, body.arm_angle(place), () => {
        paint_gilding(pen, spine, body.gilding[place])
        paint_bumps(pen, spine)
        if body.figure.limbs.get(place) is some(limb) {
          paint_word(pen, spine, limb, body.figure.reads_inward(place))
        }
      })
    }

    paint_crown(pen, body.angle)
  })
}

// Leaves the outline as the pen's path.
fn paint_skin(pen: Pen, outline: [Point], species: Species) {
  fill_blob(pen, outline.map(corner => corner + Point { x: 6.0, y: 10.0 }), "rgb(3 50 62 / 0.3)")

  skin = pen.create_radial_gradient(0, 0, 0, 0, 0, 70)
  skin.add_color_stop(0, species.light)
  skin.add_color_stop(1, species.skin)
  pen.begin_path()
  add_blob(pen, outline)
  pen.stroke_style = species.dark
  pen.line_width = 5
  pen.stroke()
  pen.fill_style = skin
  pen.fill()
}

fn paint_empty_place(pen: Pen) {
  pen.begin_path()
  pen.move_to(38, -21)
  pen.line_to(88, -11)
  pen.quadratic_curve_to(116, 0, 88, 11)
  pen.line_to(38, 21)
  pen.set_line_dash([3, 8])
  pen.stroke_style = "rgb(255 255 255 / 0.55)"
  pen.line_width = 2.5
  pen.stroke()
}

// A wanted word turns its arm to gold.
fn paint_gilding(pen: Pen, spine: Spine, strength: F64) {
  if strength < 0.01 { return }
  gold = pen.create_linear_gradient(8, 0, 32, 0)
  gold.add_color_stop(0, "rgb(255 208 84 / 0)")
  gold.add_color_stop(1, "rgb(255 208 84 / {strength.to_fixed(2)})")
  pen.begin_path()
  pen.move_to(0, 0)
  for side in [-1.0, 1.0] {
    corner = polar(side * layout.arm_spacing / 2.0, spine.length * 1.4)
    pen.line_to(corner.x, corner.y)
  }

  pen.fill_style = gold
  pen.fill()
}

fn paint_bumps(pen: Pen, spine: Spine) {
  pen.begin_path()
  var along = 36.0
  while along < spine.length - 6.0 {
    edge = spine.half_width(along) - 2.5
    for side in [-1.0, 1.0] {
      add_circle(pen, spine.point(along, side * edge), 0.7 + edge / 12.0)
    }

    along += 10.0
  }

  pen.fill_style = "rgb(255 245 225 / 0.6)"
  pen.fill()
}

fn paint_word(pen: Pen, spine: Spine, limb: Limb, reads_inward: Bool) {
  pen.text_align = :center
  pen.text_baseline = :middle
  pen.font = "bold 22px {font_family}"
  for index, letter in limb.letters {
    slot = if reads_inward { limb.letters.size - 1 - index } else { index }
    center = spine.point(layout.letter_distance(slot))
    pen.fill_style = ink(limb.is_wanted, letter.is_new)
    placed(
      pen,
      center,
      if reads_inward { pi } else { 0.0 },
      () => pen.fill_text("{letter.sign}", 0, 1, 19),
    )
  }
}

table ink(is_wanted: Bool, is_new: Bool) -> Str {
  true  | false => "#4a2a05"
  true  | true  => "#0b6b78"
  false | false => "#ffffff"
  false | true  => "#a6fbe4"
}

fn paint_crown(pen: Pen, angle: F64) {
  fill_circle(pen, Point {}, 4.5, "rgb(255 245 225 / 0.85)")
  for place in 0..place_count {
    spot = polar(angle + (F64(place) + 0.5) * layout.arm_spacing, 13.0)
    fill_circle(pen, spot, 2.8, "rgb(255 245 225 / 0.7)")
  }
}

// Paints the parts of the pool that never move: the sand below the starfish, and the rocks above.
import browser
import math { tau }
import random { Rng }
import ./layout { Viewport }
import ./pen { Pen, add_circle, fill_blob, fill_circle, placed }
import ./point { Point, polar }

const pebble_colors: List<Text> = ["#2c8f93", "#58bdb0", "#8fd2b8", "#23798a", "#b9dfc0"]

// A rock's side, its top and the light on its top.
const rock_colors: List<(Text, Text, Text)> = [
  ("#27404b", "#41606a", "#527680"),
  ("#2c3b49", "#4b5e6e", "#5f7585"),
  ("#33464a", "#566f6c", "#6b8680"),
]

fn between(edit rng: Rng, low: F64, high: F64) -> F64 { low + (high - low) * rng.float() }

fn anywhere(edit rng: Rng, corner: Point) -> Point {
  Point { x: between(edit rng, -corner.x, corner.x), y: between(edit rng, -corner.y, corner.y) }
}

// The corners of an uneven, roundish shape.
fn lump(edit rng: Rng, radius: F64) -> List<Point> {
  turn = between(edit rng, 0.0, tau)
  List.filled_by(8, i => polar(turn + tau * F64(i) / 8.0, radius * between(edit rng, 0.84, 1.16)))
}

// Boulders fill each berth that a pool with this much room doesn't have.
pub fn paint_sand(pen: Pen, viewport: Viewport, room: Int) {
  // The seed is fixed, so the pool looks the same each time that it's painted.
  var rng = random.new(7)
  corner = viewport.corner()
  water = pen.create_radial_gradient(0, -20, 60, 0, 0, corner.length())
  water.add_color_stop(0, "#62cdbd")
  water.add_color_stop(0.55, "#2fa5a8")
  water.add_color_stop(1, "#0d5a70")
  pen.fill_style = water
  pen.fill_rect(-corner.x, -corner.y, corner.x * 2.0, corner.y * 2.0)

  for color in ["rgb(255 250 215 / 0.2)", "rgb(6 70 85 / 0.14)"] {
    pen.begin_path()
    for _ in 0..1100 {
      add_circle(pen, anywhere(edit rng, corner), between(edit rng, 0.6, 1.7))
    }

    pen.fill_style = color
    pen.fill()
  }

  for index in 0..260 {
    spot = anywhere(edit rng, corner)

    // Pebbles gather toward the edge, and leave the middle clear for the words.
    if max(spot.x.abs() / corner.x, spot.y.abs() / corner.y) < between(edit rng, 0.5, 0.95) {
      continue
    }

    shape = lump(edit rng, between(edit rng, 3.0, 11.0))
    fill_blob(pen, shape.map(p => p + spot + Point { x: 1.5, y: 2.5 }), "rgb(3 50 62 / 0.22)")
    fill_blob(pen, shape.map(p => p + spot), pebble_colors[index % pebble_colors.size])
  }

  paint_channel(pen, corner)
  for berth in layout.berths[room..] { paint_boulders(pen, edit rng, berth) }
}

fn paint_channel(pen: Pen, corner: Point) {
  depths = pen.create_radial_gradient(corner.x, corner.y, 30, corner.x, corner.y, 270)
  depths.add_color_stop(0, "rgb(5 38 74 / 0.95)")
  depths.add_color_stop(1, "rgb(5 38 74 / 0)")
  pen.fill_style = depths
  pen.fill_rect(corner.x - 270.0, corner.y - 270.0, 270, 270)
}

fn paint_boulders(pen: Pen, edit rng: Rng, berth: Point) {
  paint_rock(pen, edit rng, berth + Point { x: -135.0, y: 125.0 }, 70.0)
  paint_rock(pen, edit rng, berth + Point { x: 0.0, y: 70.0 }, 135.0)
  paint_rock(pen, edit rng, berth + Point { x: 115.0, y: 165.0 }, 58.0)
}

pub fn paint_rocks(pen: Pen, viewport: Viewport) {
  var rng = random.new(11)
  corner = viewport.corner()
  for spot in rim(edit rng, corner) {
    if (spot - corner).length() < 190.0 { continue }
    is_in_corner = spot.x.abs() > corner.x - 90.0 and spot.y.abs() > corner.y - 90.0
    paint_rock(
      pen,
      edit rng,
      spot,
      between(edit rng, 38.0, 62.0) * if is_in_corner { 1.5 } else { 1.0 },
    )
  }
}

// Places for rocks all round the edge, in no order, so that they overlap both ways.
fn rim(edit rng: Rng, corner: Point) -> List<Point> {
  var spots = List<Point>()
  (across, down) =
    ((corner.x / 33.0).to_int_clamped(1, 99), (corner.y / 33.0).to_int_clamped(1, 99))
  for side in [-1.0, 1.0] {
    for step in 0..=across {
      spots.push(Point {
        x: corner.x * (2.0 * F64(step) / F64(across) - 1.0),
        y: side * (corner.y + 14.0),
      })
    }

    for step in 1..down {
      spots.push(Point {
        x: side * (corner.x + 14.0),
        y: corner.y * (2.0 * F64(step) / F64(down) - 1.0),
      })
    }
  }

  rng.shuffle(edit spots)
  spots
}

fn paint_rock(pen: Pen, edit rng: Rng, center: Point, radius: F64) {
  shape = lump(edit rng, radius)
  (side, top, light) = rock_colors[rng.below(rock_colors.size)]
  placed(pen, center, 0.0, () => {
    fill_blob(pen, shape.map(p => p * 1.12 + Point { x: 5.0, y: 9.0 }), "rgb(3 40 55 / 0.3)")
    fill_blob(pen, shape, side)
    fill_blob(pen, shape.map(p => p * 0.9 - Point { x: 2.0, y: 5.0 }), top)
    fill_blob(pen, shape.map(p => p * 0.58 - Point { x: 0.1, y: 0.18 } * radius), light)
    for _ in 0..2 {
      colony = polar(between(edit rng, 0.0, tau), radius * 0.55)
      if rng.chance(0.5) {
        paint_barnacles(pen, edit rng, colony)
      } else {
        paint_lichen(pen, edit rng, colony)
      }
    }
  })
}

fn paint_barnacles(pen: Pen, edit rng: Rng, center: Point) {
  for index in 0..4 {
    spot = center + polar(F64(index) * 1.9, between(edit rng, 4.0, 11.0))
    radius = between(edit rng, 2.5, 5.0)
    fill_circle(pen, spot, radius, "#d9d6c0")
    fill_circle(pen, spot, radius * 0.4, "#55605c")
  }
}

fn paint_lichen(pen: Pen, edit rng: Rng, center: Point) {
  for _ in 0..9 {
    spot = center + polar(between(edit rng, 0.0, tau), between(edit rng, 0.0, 13.0))
    fill_circle(pen, spot, between(edit rng, 2.0, 6.0), "rgb(128 170 92 / 0.5)")
  }
}

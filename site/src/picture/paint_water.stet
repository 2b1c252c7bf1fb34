// Paints what the water keeps moving: ripples of light, weed, anemones and a few small fish.
import browser
import math { tau }
import ./layout { Viewport }
import ./pen { Pen, add_blob, fill_blob, fill_circle, font_family, placed }
import ./point { Point, polar }

const cell_radius = 62.0

pub fn paint_water(pen: Pen, viewport: Viewport, seconds: F64) {
  corner = viewport.corner()
  paint_light(pen, corner, seconds)
  paint_fish(pen, corner, seconds)
  paint_weed(pen, Point { x: -corner.x + 10.0, y: 110.0 }, 0.35, seconds)
  paint_weed(pen, Point { x: corner.x - 10.0, y: 120.0 }, 2.9, seconds + 4.0)
  paint_weed(pen, Point { x: -corner.x + 190.0, y: corner.y }, -1.7, seconds + 9.0)
  paint_anemone(pen, Point { x: -corner.x + 112.0, y: corner.y - 128.0 }, 44.0, "#f7a1c0", seconds)
  paint_anemone(
    pen,
    Point { x: -corner.x + 72.0, y: corner.y - 200.0 },
    28.0,
    "#b8ec9a",
    seconds + 2.0,
  )
  paint_anemone(pen, Point { x: 6.0, y: -corner.y + 62.0 }, 30.0, "#f7a1c0", seconds + 5.0)
  paint_signpost(pen, corner, seconds)
}

// The light is a sheet with a honeycomb of holes in it, which the current pulls about.
fn paint_light(pen: Pen, corner: Point, seconds: F64) {
  (across, down) = (cell_radius * 3.0.sqrt(), cell_radius * 1.5)
  columns = (corner.x / across).to_int_clamped(0, 30) + 2
  rows = (corner.y / down).to_int_clamped(0, 30) + 2
  pen.begin_path()
  pen.rect(-corner.x, -corner.y, corner.x * 2.0, corner.y * 2.0)
  for row in -rows..=rows {
    for column in -columns..=columns {
      center = Point { x: (F64(column) + F64(row.floor_mod(2)) / 2.0) * across, y: F64(row) * down }
      add_blob(pen, List.filled_by(6, i => {
        swayed(center + polar(tau * (F64(i) + 0.5) / 6.0, cell_radius - 1.0), seconds)
      }))
    }
  }

  pen.fill_style = "rgb(235 255 245 / 0.1)"
  pen.fill(:evenodd)
}

fn swayed(spot: Point, seconds: F64) -> Point {
  spot + Point {
    x: (spot.y * 0.021 + seconds * 0.55).sin() * 17.0
      + (spot.x * 0.033 - seconds * 0.4).sin() * 13.0,
    y: (spot.x * 0.019 - seconds * 0.47).sin() * 17.0
      + (spot.y * 0.029 + seconds * 0.6).sin() * 13.0,
  }
}

fn paint_fish(pen: Pen, corner: Point, seconds: F64) {
  for index in 0..6 {
    time = seconds * 0.09 - F64(index) * 0.035
    spot = fish_path(corner, time)
    heading = fish_path(corner, time + 0.01) - spot
    tail = (seconds * 7.0 + F64(index)).sin() * 3.0
    placed(pen, spot + polar(F64(index) * 2.4, 20.0), heading.y.atan2(heading.x), () => {
      shape = [
        (16.0, 0.0),
        (4.0, 6.0),
        (-9.0, tail * 0.4),
        (-17.0, tail + 6.0),
        (-17.0, tail - 6.0),
        (-9.0, tail * 0.4),
        (4.0, -6.0),
      ]
      fill_blob(pen, shape.map(((x, y)) => Point { x, y }), "rgb(6 66 84 / 0.3)")
    })
  }
}

fn fish_path(corner: Point, time: F64) -> Point {
  Point { x: (time + 2.4).cos() * corner.x * 0.8, y: (time * 1.7 + 0.6).sin() * corner.y * 0.72 }
}

fn paint_weed(pen: Pen, root: Point, angle: F64, seconds: F64) {
  for index, color in ["#1c7a5c", "#2f9a62", "#17695a", "#4bb06a", "#23865c"] {
    strand = F64(index)
    length = 105.0 + 28.0 * (strand * 2.1).sin()
    placed(pen, root, angle + (strand - 2.0) * 0.24, () => {
      middle = List.filled_by(6, i => Point {
        x: length * F64(i) / 5.0,
        y: (seconds * 1.1 + strand - F64(i) * 0.9).sin() * F64(i) * 2.6,
      })

      edge = Point { y: 6.0 }
      fill_blob(
        pen,
        middle[..5].map(p => p - edge) + [middle[5]] + middle[..5].reversed().map(p => p + edge),
        color,
      )
    })
  }
}

fn paint_anemone(pen: Pen, center: Point, radius: F64, color: Str, seconds: F64) {
  fill_circle(pen, center + Point { x: 3.0, y: 6.0 }, radius * 0.85, "rgb(3 50 62 / 0.25)")
  pen.begin_path()
  for index in 0..22 {
    angle = tau * F64(index) / 22.0
    bend = center + polar(angle, radius * 0.6)
    reach = radius * if index % 2 == 0 { 1.0 } else { 0.78 }
    tip = center + polar(angle + 0.22 * (seconds * 1.3 + F64(index) * 0.7).sin(), reach)
    pen.move_to(center.x, center.y)
    pen.quadratic_curve_to(bend.x, bend.y, tip.x, tip.y)
  }

  pen.stroke_style = color
  pen.line_width = radius * 0.13
  pen.stroke()
  fill_circle(pen, center, radius * 0.3, "rgb(90 30 80 / 0.4)")
  fill_circle(pen, center, radius * 0.1, "#fff1d6")
}

fn paint_signpost(pen: Pen, corner: Point, seconds: F64) {
  pen.line_width = 3
  for index in 0..3 {
    share = (seconds * 0.16 + F64(index) / 3.0).floor_mod(1.0)
    pen.begin_path()
    pen.arc(corner.x, corner.y, 190.0 - share * 70.0, tau * 0.54, tau * 0.71)
    pen.stroke_style = "rgb(220 245 255 / {(0.3 * (share * tau / 2.0).sin()).to_fixed(2)})"
    pen.stroke()
  }

  pen.font = "italic 19px {font_family}"
  pen.text_align = :center
  pen.text_baseline = :middle
  pen.fill_style = "rgb(220 245 255 / 0.85)"
  placed(
    pen,
    corner - Point { x: 62.0, y: 62.0 },
    -tau / 8.0,
    () => pen.fill_text("out to sea", 0, 0),
  )
}

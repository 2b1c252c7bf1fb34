// Paints what the pointer is about to do.
import browser
import ./body { Body }
import ./layout { Viewport }
import ./pen { Pen, font_family, placed }
import ./point { Point }

// A notch at each cut that's offered, and a line right across the one that a click would make.
pub fn paint_cuts(pen: Pen, body: Body, place: Int, offered: [Int], aimed: Int?) {
  placed(pen, body.position, body.arm_angle(place), () => {
    for at in offered {
      along = layout.gap_distance(at)
      pen.begin_path()
      for side in [-1.0, 1.0] {
        pen.move_to(along, side * if at == aimed { 0.0 } else { 17.0 })
        pen.line_to(along, side * if at == aimed { 42.0 } else { 31.0 })
      }

      for (color, width) in [("#0c2f3a", 5.0), ("#ffffff", 2.0)] {
        pen.stroke_style = color
        pen.line_width = width
        pen.stroke()
      }
    }
  })
}

// A label above the pointer, which stays on the canvas.
pub fn paint_label(pen: Pen, viewport: Viewport, spot: Point, text: Str) {
  // It's the same size on every screen, however small the pool is drawn.
  zoom = 1.0 / viewport.scale()
  pen.font = "bold 16px {font_family}"
  half_width = pen.measure_text(text).width / 2.0 + 13.0
  limit = max(viewport.corner().x - (half_width + 24.0) * zoom, 0.0)
  center = Point {
    x: spot.x.clamp(-limit, limit),
    y: max(spot.y - 62.0 * zoom, 60.0 * zoom - viewport.corner().y),
  }

  placed(pen, center, 0.0, () => {
    pen.scale(zoom, zoom)
    pen.begin_path()
    pen.round_rect(-half_width, -17, half_width * 2.0, 34, 17)
    pen.fill_style = "rgb(12 47 58 / 0.92)"
    pen.fill()
    pen.text_align = :center
    pen.text_baseline = :middle
    pen.fill_style = "#fbf5e6"
    pen.fill_text(text, 0, 1)
  })
}

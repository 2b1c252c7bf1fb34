// Shapes that several of the paintings share.
import browser
import math { tau }
import ./layout { Viewport }
import ./point { Point }

pub type Pen = CanvasRenderingContext2D

pub const font_family = `ui-rounded, "SF Pro Rounded", "Trebuchet MS", system-ui, sans-serif`

// Gives the canvas a pixel for each of the screen's, wipes it, and has the pen use the pool's
// units.
pub fn prepare(canvas: HTMLCanvasElement, pen: Pen) -> Viewport {
  viewport = Viewport {
    width: max(F64(canvas.client_width), 1.0),
    height: max(F64(canvas.client_height), 1.0),
  }

  // A finer grid than this costs more than it shows.
  density = min(window.device_pixel_ratio, 2.0)
  width = (viewport.width * density).round().to_int_clamped()
  height = (viewport.height * density).round().to_int_clamped()
  if canvas.width != width { canvas.width = width }
  if canvas.height != height { canvas.height = height }

  pen.reset_transform()
  pen.clear_rect(0, 0, width, height)
  pen.translate(F64(width) / 2.0, F64(height) / 2.0)
  pen.scale(viewport.scale() * density, viewport.scale() * density)
  pen.line_cap = :round
  pen.line_join = :round
  viewport
}

// Adds a smooth, closed curve to the path. It's the polygon with its corners rounded off.
pub fn add_blob(pen: Pen, corners: [Point]) {
  start = (corners[corners.size - 1] + corners[0]) / 2.0
  pen.move_to(start.x, start.y)
  for index, corner in corners {
    end = (corner + corners[(index + 1) % corners.size]) / 2.0
    pen.quadratic_curve_to(corner.x, corner.y, end.x, end.y)
  }
}

pub fn fill_blob(pen: Pen, corners: [Point], color: Str) {
  pen.begin_path()
  add_blob(pen, corners)
  pen.fill_style = color
  pen.fill()
}

pub fn add_circle(pen: Pen, center: Point, radius: F64) {
  pen.move_to(center.x + radius, center.y)
  pen.arc(center.x, center.y, radius, 0, tau)
}

pub fn fill_circle(pen: Pen, center: Point, radius: F64, color: Str) {
  pen.begin_path()
  add_circle(pen, center, radius)
  pen.fill_style = color
  pen.fill()
}

// Draws with the origin moved to `position` and the x axis turned by `angle`.
pub fn placed(pen: Pen, position: Point, angle: F64, draw: fn()) {
  pen.save()
  pen.translate(position.x, position.y)
  pen.rotate(angle)
  draw()
  pen.restore()
}

// A position or a direction in the plane, with y pointing down.
pub data Point { x: F64 = 0.0, y: F64 = 0.0 }
pub Point is vector

pub fn polar(angle: F64, distance: F64) -> Point {
  Point { x: angle.cos() * distance, y: angle.sin() * distance }
}

pub fn Point.length(self) -> F64 { @x.hypot(@y) }

pub fn Point.rotated(self, angle: F64) -> Point {
  (cos, sin) = (angle.cos(), angle.sin())
  Point { x: @x * cos - @y * sin, y: @x * sin + @y * cos }
}

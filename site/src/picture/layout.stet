// Where things are. The pool has its own units, with the origin in its middle.
import math { tau }
import ../starfish { place_count }
import ./point { Point }

// This much of the pool always shows. A canvas of another shape shows more water around it.
const least_width = 890.0
const least_height = 810.0

// A canvas's size, in the page's pixels.
pub data Viewport { width: F64, height: F64 }

pub fn Viewport.scale(self) -> F64 { min(@width / least_width, @height / least_height) }

pub fn Viewport.to_pool(self, pixel: Point) -> Point {
  (pixel - Point { x: @width, y: @height } / 2.0) / @scale()
}

// The bottom right corner, where a channel runs out to sea.
pub fn Viewport.corner(self) -> Point { @to_pool(Point { x: @width, y: @height }) }

pub const berths: List<Point> = [
  Point { x: -205.0, y: -140.0 },
  Point { x: 205.0, y: -140.0 },
  Point { x: 0.0, y: 180.0 },
]

pub const arm_spacing = tau / F64(place_count)

// A word runs from the body to the tip, so a stump keeps the beginning.
const word_start = 27.0
const letter_width = 20.0
const tip_length = 17.0

// What shows in an empty place, and the same on a loose piece, which has no body yet.
pub const nub_length = 46.0
pub const bud_length = 33.0

// How far along an arm a cut after this many letters is.
pub fn gap_distance(letters: Int) -> F64 { word_start + F64(letters) * letter_width }

pub fn letter_distance(index: Int) -> F64 { gap_distance(index) + letter_width / 2.0 }

pub fn arm_length(letters: Int) -> F64 { gap_distance(letters) + tip_length }

// The direction of the first arm. Arms fan out to the right, where their words are upright.
pub fn resting_angle(arm_count: Int) -> F64 {
  if arm_count == place_count { -tau / 4.0 } else { -F64(arm_count - 1) * arm_spacing / 2.0 }
}

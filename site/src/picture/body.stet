// A starfish as it appears at this moment.
import math { pi, tau }
import ../starfish { place_count }
import ./figure { Figure }
import ./layout
import ./point { Point, polar }

pub data Body {
  berth: Int,
  figure: Figure,
  position: Point,
  angle: F64,
  size: F64,
  // How long each of the five places is, and how golden, from 0 to 1.
  lengths: List<F64>,
  gilding: List<F64>,
}

pub fn Body.at_rest(berth: Int, figure: Figure) -> Body {
  Body {
    berth,
    figure,
    position: figure.position(berth),
    angle: figure.angle(),
    size: figure.size(),
    lengths: List.filled_by(place_count, place => figure.length_of(place)),
    gilding: List.filled_by(place_count, place => figure.gilding_of(place)),
  }
}

pub fn Body.arm_angle(self, place: Int) -> F64 { @angle + F64(place) * layout.arm_spacing }

// The point of the pool that's this far along an arm.
pub fn Body.along(self, place: Int, distance: F64) -> Point {
  @position + polar(@arm_angle(place), distance * @size)
}

// The share of the remaining way that's covered in this time, at any frame rate.
pub fn share(rate: F64, seconds: F64) -> F64 { 1.0 - (-rate * seconds).exp() }

// Moves a step toward its figure.
pub fn Body.settle(edit self, seconds: F64) {
  (drift, growth) = (share(3.2, seconds), share(9.0, seconds))
  @position += (@figure.position(@berth) - @position) * drift
  @size += (@figure.size() - @size) * share(5.0, seconds)
  shortest_turn = (@figure.angle() - @angle + pi).floor_mod(tau) - pi
  @angle += shortest_turn * drift
  for place in 0..place_count {
    @lengths[place] += (@figure.length_of(place) - @lengths[place]) * growth
    @gilding[place] += (@figure.gilding_of(place) - @gilding[place]) * growth
  }
}

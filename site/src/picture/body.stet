// A starfish as it appears at this moment.
import ../starfish { place_count }
import ./figure { Figure }
import ./layout
import ./point { Point }

pub data Body {
  berth: Int,
  figure: Figure,
  position: Point,
  angle: F64,
  size: F64 = 1.0,
  // How long each of the five places is, and how golden, from 0 to 1.
  lengths: List<F64>,
  gilding: List<F64>,
}

pub fn Body.at_rest(berth: Int, figure: Figure) -> Body {
  Body {
    berth,
    figure,
    position: layout.berths[berth],
    angle: figure.angle(),
    lengths: List.filled_by(place_count, place => figure.length_of(place)),
    gilding: List.filled_by(place_count, place => gilding_of(figure, place)),
  }
}

fn gilding_of(figure: Figure, place: Int) -> F64 {
  if figure.limbs.get(place) is some(limb) and limb.is_wanted { 1.0 } else { 0.0 }
}

pub fn Body.arm_angle(self, place: Int) -> F64 { @angle + F64(place) * layout.arm_spacing }

import ../starfish { Starfish }
import ../words { lexicon_of }
import ./figure { Figure, Letter, Limb }
import ./paint_starfish { outline_of }

type Berth = Int where 0 <= it <= 2
type Place = Int where 0 <= it <= 4
type Letters = Int where 3 <= it <= 8
type Arms = List<Letters> where 1 <= it.size <= 5

// A starfish turns while one of its arms is being cut.
data Shape { arms: Arms, patient: Place? = none }

fn Shape.body(self, berth: Int) -> Body {
  limbs =
    @arms.map(size => Limb { letters: List.filled(size, Letter { sign: 'A' }), is_wanted: false })
  role: figure.Role = if @patient is some(place) { :patient(place) } else { :resident }
  Body.at_rest(berth, Figure { limbs, role })
}

// The sea is as near as it can be.
const corner = Point { x: 445.0, y: 405.0 }

// What letting go at a spot asks for. The starfish that's carried is under the pointer too.
fn dropped(from: Int, others: [Body], spot: Point) -> Move? {
  animal = Starfish.of(["sun"]) else panic("that's a starfish")
  var pool = Pool.of(List.filled(3, animal), 3) else panic("there's room for three")
  var bodies = List.filled_by(3, berth => others.first_where(body => body.berth == berth))
  bodies[from] = Body { ..Shape { arms: [8] }.body(from), position: spot }
  for berth, body in bodies {
    if body is none {
      pool = pool.after(:release(berth), lexicon_of("")) else panic("it's not the last")
    }
  }

  grip = Grip { pointer: 1, touch: :body(from), start: layout.berths[from], spot, is_drag: true }
  grip.drop(pool, bodies, corner)
}

test "a drop anywhere on the skin that's painted is a drop on that starfish" (
  shape: Shape,
  from: Berth,
  into: Berth,
  seconds: u8,
) {
  if from == into { return }
  body = shape.body(into)
  for edge in outline_of(body, F64(seconds)) {
    for share in [0.5, 0.75, 0.9, 1.0] {
      expect dropped(from, [body], body.position + edge * share) == :join(from, into)
    }
  }
}

test "where two starfish's arms meet, a drop on a letter is a drop on the one that has it" (
  first: Shape,
  second: Shape,
  from: Berth,
) {
  others = [first.body((from + 1) % 3), second.body((from + 2) % 3)]
  for body in others {
    for place, limb in body.figure.limbs {
      for index in 0..limb.letters.size {
        spot = body.along(place, layout.letter_distance(index))
        expect dropped(from, others, spot) == :join(from, body.berth)
      }
    }
  }
}

test "a drop near a berth joins, one by the sea releases, and one in open water does nothing" (
  shape: Shape,
  from: Berth,
  into: Berth,
) {
  if from == into { return }
  body = shape.body(into)
  skin = outline_of(body, 0.0).map(edge => body.position + edge)
  for x in -440..=440 by 40 {
    for y in -400..=400 by 40 {
      spot = Point { x: F64(x), y: F64(y) }
      if (spot - corner).length() < 250.0 {
        expect dropped(from, [body], spot) == :release(from)
      } else if (spot - layout.berths[into]).length() < 150.0 {
        expect dropped(from, [body], spot) == :join(from, into)
      } else if skin.all(edge => (spot - edge).length() > 50.0) {
        expect dropped(from, [body], spot) is none
      }
    }
  }
}

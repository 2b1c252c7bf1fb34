// What should be drawn in each berth. The scene moves each starfish toward its figure.
import ../draft { Draft, new_letters }
import ../game { Game }
import ../growth { Cut, Lexicon, Side }
import ../pool { Arm }
import ../starfish { Starfish }
import ../words { longest_word }
import ./layout
import ./point { Point }

// A letter is new if it has been typed, but not yet grown.
pub data Letter { sign: Char, is_new: Bool = false }

pub data Limb { letters: List<Letter>, is_wanted: Bool }

pub type Role =
  | resident
  // One of its arms is being cut, and it turns so that this word is level.
  | patient(place: Int)
  // It's the loose piece of the cut after `at` letters of an arm, and isn't an animal yet.
  | loose(from: Arm, at: Int)
  | champion
  | onlooker

pub data Figure { limbs: List<Limb>, role: Role }

pub fn Figure.angle(self) -> F64 {
  match @role {
    :patient(place) => -F64(place) * layout.arm_spacing
    else => layout.resting_angle(@limbs.size)
  }
}

// In play a word reads outward, so that its stump is next to the body. After a win, one on an arm
// that points left is turned over to read inward. The margin leaves a vertical arm alone.
pub fn Figure.reads_inward(self, place: Int) -> Bool {
  @role is :champion | :onlooker and (@angle() + F64(place) * layout.arm_spacing).cos() < -0.01
}

pub fn Figure.position(self, berth: Int) -> Point {
  match @role {
    :champion => Point { y: 10.0 }
    :onlooker => layout.berths[berth] * 1.55
    // A single arm would look lopsided with its body in the middle of the berth.
    _ if @limbs.size == 1 => layout.berths[berth] - Point { x: 35.0 }
    else => layout.berths[berth]
  }
}

pub fn Figure.size(self) -> F64 {
  match @role {
    :champion => 1.55
    :onlooker => 0.45
    else => 1.0
  }
}

pub fn Figure.length_of(self, place: Int) -> F64 {
  if @limbs.get(place) is some(limb) { return layout.arm_length(limb.letters.size) }
  if @role is :loose(_, _) { layout.bud_length } else { layout.nub_length }
}

pub fn Figure.gilding_of(self, place: Int) -> F64 {
  if @limbs.get(place) is some(limb) and limb.is_wanted { 1.0 } else { 0.0 }
}

// The pool, with an unfinished snip shown as far as it has been typed.
pub fn figures(game: Game, draft: Draft?, lexicon: Lexicon) -> List<Figure?> {
  var shown = List.filled_by(game.pool.berths.size, berth => {
    game.pool.starfish(berth).map(animal => figure_of(animal, game, berth))
  })

  open = draft else return shown
  if edit shown[open.arm.berth] is some(parent) {
    parent.role = :patient(open.arm.place)
    if growing(open, :stump, game, lexicon) is some(limb) { parent.limbs[open.arm.place] = limb }
  }

  if open.cut is some(cut)
      and growing(open, :piece, game, lexicon) is some(limb)
      and game.pool.free_berth() is some(berth) {
    shown[berth] = Figure { limbs: [limb], role: :loose(open.arm, cut.stump.size) }
  }

  shown
}

fn figure_of(animal: Starfish, game: Game, berth: Int) -> Figure {
  limbs = List.filled_by(animal.arms.size, place => Limb {
    letters: letters_of(animal.arms[place]),
    is_wanted: animal.counts(place, game.wanted),
  })

  winner = game.winner() else return Figure { limbs, role: :resident }
  Figure { limbs, role: if winner == berth { :champion } else { :onlooker } }
}

fn growing(open: Draft, side: Side, game: Game, lexicon: Lexicon) -> Limb? {
  (cut, attempt) = (try open.cut, try open.attempt_for(side, lexicon))
  kept = letters_of(cut.part(side))
  typed = new_letters(cut, side, attempt.drawn)
  var added = letters_of(if typed.is_empty() { "?" } else { typed }, is_new: true)

  // An arm that was any longer would reach into the next berth.
  added.truncate(longest_word - kept.size)
  Limb {
    letters: if side == :stump { kept + added } else { added + kept },
    is_wanted: attempt.verdict == :ready and game.wanted.has(attempt.drawn),
  }
}

fn letters_of(text: Str, is_new: Bool = false) -> List<Letter> {
  var letters = List<Letter>()
  for sign in text.upper_ascii().chars { letters.push(Letter { sign, is_new }) }

  letters
}

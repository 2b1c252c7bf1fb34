// What should be drawn in each berth.
import ../game { Game }
import ../starfish { Starfish }
import ./layout

pub data Limb { word: Text, is_wanted: Bool }

pub data Figure { limbs: List<Limb> }

pub fn Figure.angle(self) -> F64 { layout.resting_angle(@limbs.size) }

pub fn Figure.length_of(self, place: Int) -> F64 {
  limb = @limbs.get(place) else return layout.nub_length
  layout.arm_length(limb.word.size)
}

pub fn figures(game: Game) -> List<Figure?> {
  game.pool.berths.map(berth => berth.map(animal => figure_of(animal, game.wanted)))
}

fn figure_of(animal: Starfish, wanted: Set<Text>) -> Figure {
  Figure {
    limbs: List.filled_by(animal.arms.size, place => Limb {
      word: animal.arms[place],
      is_wanted: animal.counts(place, wanted),
    }),
  }
}

// One tomato: what it weighs, and how ripe it is.
import json { Json }

// Weights are whole ounces, and one digit fits on a tomato.
pub type Weight = Int where 1 <= it <= 9

pub table Ripeness | label: Str  | letter: Str {
  green            | "green"     | "g"
  orange           | "orange"    | "o"
  red              | "red"       | "r"
  very_ripe        | "very ripe" | "v"
}

Ripeness is Json

// A tomato without its id, as a made stall lists it.
pub data Kind { weight: Weight, ripeness: Ripeness }
Kind is Json

// The id tells twins apart, so that the picture can follow each one as it rolls.
pub data Tomato { id: Int, weight: Weight, ripeness: Ripeness }

pub fn Ripeness.next(self) -> Ripeness {
  claim if self == :very_ripe { result == self } else { Int(result) == Int(self) + 1 }

  match self {
    :green => :orange
    :orange => :red
    :red | :very_ripe => :very_ripe
  }
}

pub fn total_weight(tomatoes: [Tomato]) -> Int { tomatoes.sum(tomato => tomato.weight) }

// The people who come to the stall. Who places an order makes no difference to the rules.
import ./puzzle { Puzzle }

pub type Hairdo = bun | cap | curls | long | chefs_hat | sun_hat

pub table Customer | called: Str | hairdo: Hairdo | has_mustache: Bool | skin: Literal
    | hair: Literal | shirt: Literal {
  rosa   | "Rosa"   | :bun       | false | "#f2c6a0" | "#d9d6d2" | "#7d5ba6"
  marco  | "Marco"  | :chefs_hat | true  | "#e3a877" | "#3a2a22" | "#f4f1ea"
  amara  | "Amara"  | :curls     | false | "#96603c" | "#231815" | "#f0a92e"
  enzo   | "Enzo"   | :cap       | true  | "#edb98e" | "#a9a49d" | "#41729a"
  mei    | "Mei"    | :long      | false | "#f3cfa5" | "#1f1b24" | "#2f9a8b"
  tomas  | "Tomás"  | :sun_hat   | true  | "#c98a58" | "#4a2f1f" | "#5c8f3d"
  ingrid | "Ingrid" | :long      | false | "#f8d5bb" | "#c9652b" | "#3e5f9e"
  kofi   | "Kofi"   | :cap       | false | "#8a5636" | "#1c1513" | "#d4573b"
}

// A puzzle always has the same line, which starts at a place that its id picks.
pub fn Customer.in_line(puzzle: Puzzle, position: Int) -> Customer {
  first = puzzle.id.bytes.sum(byte => Int(byte))
  Customer.all[(first + position) % Customer.all.size]
}

// The stalls that tests name, and ways to write one down or to pin it.
import codec
import sha256
import ./check { check }
import ./design { Design }
import ./made { Made, Title }
import ./notation { read_stall }
import ./puzzle { Puzzle }
import ./stall { Stall }

pub fn stall_after(pyramid: Str, orders: Str, pulls: [Int]) -> Stall {
  opening = read_stall(pyramid, orders) else panic("that isn't a stall")
  opening.after(pulls) else panic("those pulls can't be made")
}

pub const little_one = "4r / 5o 3g / 2g 6v 1r"

pub fn design_of(pyramid: Str, orders: Str) -> Design {
  Design.copy_of(stall_after(pyramid, orders, [])) else panic("that breaks a limit")
}

pub fn checked(title: Title, design: Design) -> Made {
  :playable(made) = check(title, design) else panic("that doesn't pass Check")
  made
}

// Check gives this a target of 17, though these 14 pulls finish it.
pub fn beatable() -> Design {
  design_of(
    "4o/9g 6g/1r 8v 1g/1v 6r 4r 4o/1v 3v 1o 5g 7v/9g 2v 9o 7r 5v 4r/5g 6g 1o 9g 4v 3v 1o",
    "7o 5r 13v 5r",
  )
}

pub const shortcut: List<Int> = [3, 3, 5, 6, 5, 6, 5, 5, 5, 3, 3, 6, 5, 5]

// Check can't tell whether this can be finished.
pub fn too_hard() -> Design {
  design_of(
    "1o/2r 9r/7r 2o 7v/2v 9v 1o 9v/7r 2o 3v 3g 8o/5g 1v 5g 6o 4o 6g/1r 3o 8r 3g 8o 3v 5r",
    "7v 2o 5v 14v",
  )
}

// This changes if any of the puzzles gets another id, pyramid, order or par.
pub fn fingerprint(puzzles: [Puzzle]) -> Text {
  var text = ""
  for puzzle in puzzles {
    text.add("{puzzle.id}:")
    for row in puzzle.opening.pyramid.rows {
      for place in row {
        text.add(place.map(it => " {it.weight}{it.ripeness.letter}") else " .")
      }

      text.add(" /")
    }

    for order in puzzle.opening.orders { text.add(" {order.weight}{order.ripeness.letter}") }
    text.add(" in {puzzle.par()}\n")
  }

  codec.hex(sha256.sha256(text)[..8])
}

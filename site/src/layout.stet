// Where things go in the picture of the stall, in the units of its viewBox.
import ./pyramid { Pyramid }
import ./stall { Stall }
import ./tomato { Tomato }

pub const width = 800.0
pub const height = 920.0
pub const counter_top = 680.0
const rack_side = 740.0
const pulled_diameter = 62.0
const root_three = 1.7320508

pub data Point { x: F64, y: F64 }

pub const pot = Point { x: 160.0, y: 846.0 }
pub const bag = Point { x: 596.0, y: 764.0 }

// The diameter at which the pyramid's tomatoes just fill the triangular rack.
pub fn pitch(pyramid: Pyramid) -> F64 { rack_side / (F64(pyramid.width() - 1) + root_three) }

pub fn center(pyramid: Pyramid, row: Int, column: Int) -> Point {
  across = F64(column) + F64(row + 1 - pyramid.width()) / 2.0
  up = 0.5 + F64(row) * root_three / 2.0
  Point { x: width / 2.0 + across * pitch(pyramid), y: counter_top - up * pitch(pyramid) }
}

// A tomato as it's drawn. In an avalanche, pieces move one `beat` after another. One that's
// sold keeps its place in the bag, and leaves with it.
pub data Piece { tomato: Tomato, at: Point, diameter: F64, beat: Int = 0, is_sold: Bool = false }

// A heavy tomato is a little larger, and each one turns as it moves sideways.
pub fn Piece.scale(self) -> F64 { @diameter / 100.0 * (0.91 + F64(@tomato.weight) * 0.014) }
pub fn Piece.tilt(self) -> F64 { (@at.x - width / 2.0) / 5.0 + F64(@tomato.id * 37 % 41 - 20) }

// The pieces are always in the same order, so that the browser can slide each to its new place.
pub fn pieces(stall: Stall) -> List<Piece> {
  in_pot = stall.sauce.map(tomato => Piece { tomato, at: pot, diameter: pulled_diameter })
  sold = stall.sold.flat_map(tomatoes => bagged(tomatoes, is_sold: true))
  (stacked(stall.pyramid) + bagged(stall.bag) + sold + in_pot).sorted_by(piece => piece.tomato.id)
}

pub fn stacked(pyramid: Pyramid) -> List<Piece> {
  var found = List<Piece>()
  for row, places in pyramid.rows {
    for column, place in places {
      tomato = place else continue
      at = center(pyramid, row, column)
      found.push(Piece { tomato, at, diameter: pitch(pyramid), beat: row + 1 })
    }
  }

  found
}

fn bagged(tomatoes: [Tomato], is_sold: Bool = false) -> List<Piece> {
  count = F64(tomatoes.size)
  spacing = min(pulled_diameter, 190.0 / count)
  List.filled_by(tomatoes.size, i => {
    at = Point { x: bag.x + (F64(i) - (count - 1.0) / 2.0) * spacing, y: bag.y }
    Piece { tomato: tomatoes[i], at, diameter: pulled_diameter, is_sold }
  })
}

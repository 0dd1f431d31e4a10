// Where things go in the picture of the stall, in the units of its viewBox.
import ./pyramid { Pyramid }
import ./stall { Stall }
import ./tomato { Tomato }

pub const width = 800.0
pub const height = 920.0
const counter_top = 680.0
const rack_side = 740.0
const root_three = 1.7320508

pub data Point { x: F64, y: F64 }

// The diameter at which the pyramid's tomatoes just fill the triangular rack.
pub fn pitch(pyramid: Pyramid) -> F64 { rack_side / (F64(pyramid.width() - 1) + root_three) }

pub fn center(pyramid: Pyramid, row: Int, column: Int) -> Point {
  across = F64(column) + F64(row + 1 - pyramid.width()) / 2.0
  up = 0.5 + F64(row) * root_three / 2.0
  Point { x: width / 2.0 + across * pitch(pyramid), y: counter_top - up * pitch(pyramid) }
}

// A tomato as it's drawn. In an avalanche, pieces move one `beat` after another.
pub data Piece { tomato: Tomato, at: Point, diameter: F64, beat: Int = 0 }

// The pieces are always in the same order, so that the browser can slide each to its new place.
pub fn pieces(stall: Stall) -> List<Piece> {
  stacked(stall.pyramid).sorted_by(piece => piece.tomato.id)
}

fn stacked(pyramid: Pyramid) -> List<Piece> {
  var found = List<Piece>()
  for row, places in pyramid.rows {
    for column, place in places {
      tomato = place else continue
      at = center(pyramid, row, column)
      found.push(Piece { tomato, at, diameter: pitch(pyramid), beat: row + 1 })
    }
  }

  found
}

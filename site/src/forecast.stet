// What a pull would do, worked out before it's made.
import ./pyramid { Pyramid }
import ./tomato { Tomato }

// A tomato leaves column `from` of its row, for column `to` of the row below.
pub data Roll { key row: Int, from: Int, to: Int, landed: Tomato, ripens: Bool }

// Lists the lowest roll first.
pub fn rolls(pyramid: Pyramid, column: Int) -> List<Roll> {
  if pyramid.at(0, column) is none { return [] }
  trail = pyramid.trail(column)
  var found = List<Roll>()
  for row in 1..trail.size {
    landed = pyramid.arrival(trail, row - 1) else never
    ripens = pyramid.at(row, trail[row]) != landed
    found.push(Roll { row, from: trail[row], to: trail[row - 1], landed, ripens })
  }

  found
}

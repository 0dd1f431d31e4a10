// A short way to write tomatoes down, for the stalls and the tests. "5r" is a red one of 5 ounces.
import ./order { Order, Ounces }
import ./pyramid { Pyramid, Row }
import ./stall { Stall }
import ./tomato { Ripeness, Tomato, Weight }

// Orders are written as tomatoes are, so "12r 3g" is 12 ounces of red and then 3 of green.
pub fn read_stall(pyramid: Str, orders: Str) -> Stall? {
  var line = List<Order>()
  for word in orders.words() {
    (weight, ripeness) = try read_amount(word)
    line.push(Order { weight: try Ounces.of(weight), ripeness })
  }

  Stall(try read_pyramid(pyramid), line)
}

// Reads rows from the peak down, with a slash after each, as in "2g / 5r 3o". A dot is a hole.
pub fn read_pyramid(text: Str) -> Pyramid? {
  var rows = List<Row>(), next_id = 0
  for line in text.split('/').list().reversed() {
    var row: Row = []
    for word in line.words() {
      row.push(if word == "." { none } else { some(try read_tomato(word, next_id)) })
      next_id += 1
    }

    rows.push(row)
  }

  Pyramid.stack(rows)
}

fn read_tomato(word: Str, id: Int) -> Tomato? {
  (weight, ripeness) = try read_amount(word)
  Tomato { id, weight: try Weight.of(weight), ripeness }
}

fn read_amount(word: Str) -> (Int, Ripeness)? {
  ripeness = try Ripeness.all.first_where(it => word.ends_with(it.letter))
  digits = try word.strip_suffix(ripeness.letter)
  (try digits.to_int(), ripeness)
}

import ./notation { read_pyramid }

fn written(pyramid: Pyramid) -> Text {
  pyramid.rows.reversed().map(row => row.map(written_place).join(" ")).join(" / ")
}

fn written_place(place: Tomato?) -> Text {
  tomato = place else return "."
  "{tomato.weight}{tomato.ripeness.letter}"
}

fn after(text: Str, column: Int) -> Text {
  var pyramid = read_pyramid(text) else panic("{text} isn't a pyramid")
  _ = pyramid.pull(column)
  written(pyramid)
}

test "the heavier tomato takes the gap, from either side" {
  expect after("1g / 5r 4o / 7g 8g 9g", 1) == ". / 1g 4o / 7g 5r 9g"
  expect after("1g / 4r 5o / 7g 8g 9g", 1) == ". / 4r 1g / 7g 5o 9g"
}

test "the left one wins a tie" {
  expect after("1g / 5r 5o / 7g 8g 9g", 1) == ". / 1g 5o / 7g 5r 9g"
}

test "a pull at a corner slides that whole side down" {
  expect after("1g / 2r 5o / 7g 8g 9g", 0) == ". / 1g 5o / 2r 8g 9g"
  expect after("1g / 5r 2o / 7g 8g 9g", 2) == ". / 5r 1g / 7g 8g 2o"
}

test "a lone tomato above the gap takes it, and with none the hole stays" {
  expect after(". / . 1o / 7g 8g 9g", 1) == ". / . . / 7g 1o 9g"
  expect after(". / . 1o / 7g 8g 9g", 0) == ". / . 1o / . 8g 9g"
}

test "a tomato ripens when it comes to rest beside a very ripe one, in any row" {
  expect after("1g / 5o 4g / 7v 8g 9g", 1) == ". / 1g 4g / 7v 5r 9g"
  expect after("1r / 5g 4v / 7g 8g 9g", 1) == ". / 1v 4v / 7g 5g 9g"
}

test "two very ripe neighbors ripen it just one step, and very ripe is the last step" {
  expect after(". / 5g 4g / 7v 8g 9v", 1) == ". / . 4g / 7v 5o 9v"
  expect after(". / 5v 4g / 7v 8g 9g", 1) == ". / . 4g / 7v 5v 9g"
}

test "a very ripe tomato that's above, below or pulled out ripens nothing" {
  expect after("1v / 5g 4g / 7g 8v 9g", 1) == ". / 1v 4g / 7g 5g 9g"
  expect after("1g / 5v 4g / 7g 8g 9g", 1) == ". / 1g 4g / 7g 5v 9g"
}

test "a pyramid can't be stacked over a hole" {
  expect read_pyramid("1g / 2g .") is none
  expect read_pyramid("1g / . 2g") is none
  expect read_pyramid("1g 2g / 3g 4g") is none
  expect read_pyramid(". / . 2g") is not none
}

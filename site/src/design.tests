import random
import time { Date }
import ./daily
import ./generators { random_design }
import ./levels
import ./samples { design_of, little_one, stall_after }
import ./wording

test "a design opens with each tomato in its place" {
  expect design_of(little_one, "2g 6r").opening().pyramid.rows.map(wording.row)
    == ["2 oz green, 6 oz very ripe, 1 oz red", "5 oz orange, 3 oz green", "4 oz red"]
}

test "each numbered stall and an ordinary daily one can be copied, and the copy has its own id" {
  for puzzle in levels.all + [daily.for_date(Date { year: 2027, month: 3, day: 1 })] {
    design = Design.copy_of(puzzle.opening) else panic("{puzzle.id} can't be copied")
    opening = design.opening()
    expect opening.pyramid.rows.map(wording.row) == puzzle.opening.pyramid.rows.map(wording.row)
    expect opening.orders == puzzle.opening.orders
    expect Date.parse(design.id()) is none and levels.all.all(level => level.id != design.id())
  }
}

test "a stall that breaks a limit is no design" {
  (pyramid, orders) = each(
    ("1g / 1g 1g", "1g"),
    (". / 1g 1g / 1g 1g 1g", "1g"),
    (little_one, ""),
    (little_one, "41g"),
    (little_one, "1g 1g 1g 1g 1g 1g"),
  )

  expect Design.copy_of(stall_after(pyramid, orders, [])) is none
  expect Design.copy_of(stall_after(little_one, "40v 1g 1g 1g 1g", [])) is not none
}

// Scores are saved by id.
test "a design's id never changes" {
  expect design_of(little_one, "2g 6r").id() == "made-030212150c081b06081a"
}

test "flipping reverses each row, and keeps the orders in their turn" (seed: u32) {
  var rng = random.new(seed)
  row_count = rng.between(3, 7)
  design = random_design(edit rng, row_count, 5, 40)
  (opening, flipped) = (design.opening(), design.flipped().opening())
  expect flipped.pyramid.rows.map(wording.row)
    == opening.pyramid.rows.map(row => wording.row(row.reversed()))
  expect flipped.orders == opening.orders and design.flipped().flipped() == design
}

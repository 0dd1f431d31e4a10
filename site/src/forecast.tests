import ./levels

test "a forecast is just what the pull then does" (level: u8, columns: List<u8>) {
  var pyramid = levels.all[Int(level) % levels.all.size].opening.pyramid
  for choice in columns {
    column = Int(choice) % pyramid.width()
    if pyramid.at(0, column) is none { continue }
    before = copy pyramid
    _ = pyramid.pull(column)
    expect rolls(before, column) == seen_rolls(before, pyramid)
  }
}

// Finds the rolls by looking for each tomato in the row below.
fn seen_rolls(before: Pyramid, after: Pyramid) -> List<Roll> {
  var found = List<Roll>()
  for row in 1..before.rows.size {
    for from, place in before.rows[row] {
      tomato = place else continue
      to = after.rows[row - 1].find_where(it => it?.id == tomato.id) else continue
      landed = after.at(row - 1, to) else panic("it was just found")
      found.push(Roll { row, from, to, landed, ripens: landed.ripeness != tomato.ripeness })
    }
  }

  found
}

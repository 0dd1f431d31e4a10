import ./samples { stall_after }

const small = "1g / 5r 4o / 2r 3r 6g"

fn weights(tomatoes: [Tomato]) -> List<Int> { tomatoes.map(tomato => Int(tomato.weight)) }

test "a bag is handed over when it reaches the weight, and not before" {
  var stall = stall_after(small, "5r 6g", [1])
  expect weights(stall.bag) == [3] and stall.sold.is_empty()
  expect stall.wanted() == Order { weight: 2, ripeness: :red }
  expect stall.pull(0)
  expect stall.sold.map(bag => weights(bag)) == [[3, 2]] and stall.bag.is_empty()
  expect stall.wanted() == Order { weight: 6, ripeness: :green }
}

test "the right weight at the wrong ripeness goes in the pot" {
  expect stall_after(small, "6r", []).fate(2) == :wrong_ripeness
  stall = stall_after(small, "6r", [2])
  expect weights(stall.sauce) == [6] and stall.sold.is_empty()
}

test "a tomato that would overfill the bag by an ounce goes in the pot" {
  expect stall_after(small, "4r", [0]).fate(1) == :too_heavy
  stall = stall_after(small, "4r", [0, 1])
  expect weights(stall.bag) == [2] and weights(stall.sauce) == [3]
}

test "a tomato counts at the ripeness that it has reached" {
  expect stall_after("5o / 1v 2g", "5r", [1, 1]).is_finished()
  expect not stall_after("5o / 1v 2g", "5o", [1, 1]).is_finished()
}

test "nothing can be pulled from a hole, from outside the row, or after the last order" {
  stall = stall_after(". / 2r .", "2r", [])
  expect [-1, 1, 2].all(column => stall.after([column]) is none)
  expect stall_after(small, "2r", [0]).after([1]) is none
}

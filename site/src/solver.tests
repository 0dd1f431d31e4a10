import random
import ./generators { stall_with_a_way }
import ./plain_search { fewest_pulls }
import ./samples { stall_after }
import ./tomato { Ripeness }

const no_limit = 1_000_000

// Few weights make for many ties, and for many orders that can be filled.
fn amounts(edit rng: random.Rng, count: Size, heaviest: Int) -> Text {
  var words = List<Text>()
  for _ in 0..count {
    words.push("{rng.between(1, heaviest)}{Ripeness.all[rng.below(4)].letter}")
  }

  words.join(" ")
}

test "the solver and the outlook agree with trying everything" (seed: u32) {
  set_time_limit(120s)
  var rng = random.new(seed), rows = List<Text>()
  for width in 1..=4 { rows.push(amounts(edit rng, width, 3)) }
  stall = stall_after(rows.join(" / "), amounts(edit rng, 2, 4), [])
  answer = solve(stall, no_limit)
  if fewest_pulls(stall) is some(fewest) {
    expect answer is :shortest(route)
      and route.size == fewest
      and stall.after(route)?.is_finished() == true
    expect supply.outlook(stall) is :at_least(pulls) and pulls <= fewest
    expect solve(stall, no_limit, max_pulls: fewest) is :shortest(_)
    expect solve(stall, no_limit, max_pulls: fewest - 1) == :impossible
  } else {
    expect answer == :impossible
  }
}

test "late in a full-size game, the solver agrees with trying everything" (seed: u32, stray: u8) {
  set_time_limit(120s)
  (opening, way) = stall_with_a_way(seed)
  var stall = opening.after(way[..max(way.size - 3, 0)]) else never
  _ = stall.pull(Int(stray) % stall.pyramid.width())  // This often loses the game.
  max_pulls = stall.pulls.size + 4
  answer = solve(stall, no_limit, max_pulls: max_pulls)
  if fewest_pulls(stall, max_pulls: max_pulls) is some(fewest) {
    expect answer is :shortest(route)
      and route.size == fewest
      and route[..stall.pulls.size] == stall.pulls
      and opening.after(route)?.is_finished() == true
  } else {
    expect answer == :impossible
  }
}

test "at no point in a full-size game does the outlook overestimate" (seed: u32) {
  (opening, way) = stall_with_a_way(seed)
  for made in 0..=way.size {
    stall = opening.after(way[..made]) else never
    expect supply.outlook(stall) is :at_least(pulls) and pulls <= way.size - made
  }
}

test "a search that drops positions doesn't claim to be sure" {
  expect solve(stall_after("7r / 5g 4g / 1g 2g 3g", "7r", []), 1) is :found(_)
  expect solve(stall_after("7r / 5g 4g / 1g 2g 3g", "7r 7r", []), 1) == :unknown
}

test "the outlook names the first order that's out of stock" {
  expect supply.outlook(stall_after("1g / 2r 3o", "2r 3o 1g", [1])) == :short_for(1)
}

test "a tomato counts as stock if it could still ripen" {
  expect supply.outlook(stall_after("5o / 1v 2g", "5r", [])) == :at_least(2)
  expect supply.outlook(stall_after("5o / 1g 2g", "5r", [])) == :short_for(0)
  expect supply.outlook(stall_after("5g / 1v 2g", "5r", [])) == :short_for(0)
}

test "positions differ if only their bags do" {
  expect position(stall_after("2r 3r 1r", "4r", [0, 1]))
    != position(stall_after("2r 3r 1r", "4r", [1, 0]))
}

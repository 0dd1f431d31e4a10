// Random stalls, for the tests that try many.
import random { Rng }
import ./design { Design }
import ./notation { read_pyramid }
import ./order { Order }
import ./pyramid { Pyramid, tomato_count }
import ./stall { Stall }
import ./tomato { Kind, Ripeness }

pub fn random_design(
  edit rng: Rng,
  row_count: Int,
  order_count: Size,
  heaviest_order: Int,
) -> Design {
  var tomatoes = List<Kind>(), orders = List<Order>()
  for _ in 0..tomato_count(row_count) {
    tomatoes.push(Kind { weight: rng.between(1, 9), ripeness: Ripeness.all[rng.below(4)] })
  }

  for _ in 0..order_count {
    orders.push(Order {
      weight: rng.between(1, heaviest_order),
      ripeness: Ripeness.all[rng.below(4)],
    })
  }

  Design { row_count, tomatoes, orders }
}

// Some have few weights, and so many ties, and some have no very ripe fruit.
fn full_size_pyramid(edit rng: Rng) -> Pyramid {
  heaviest = [2, 9, 9][rng.below(3)]
  ripeness_count = [3, 4, 4][rng.below(3)]
  var rows = List<Text>()
  for width in 1..=rng.between(5, 7) {
    var row = ""
    for _ in 0..width {
      row.add("{rng.between(1, heaviest)}{Ripeness.all[rng.below(ripeness_count)].letter} ")
    }

    rows.push(row)
  }

  read_pyramid(rows.join("/")) else never
}

// A stall as large as the real ones, and some pulls that finish it. Its orders are written for what
// those pulls bring out, so that neither the solver nor the outlook has a say in it.
pub fn stall_with_a_way(seed: u32) -> (Stall, List<Int>) {
  var rng = random.new(seed), orders = List<Order>(), way = List<Int>()
  opening = full_size_pyramid(edit rng)
  var pyramid = copy opening, column = rng.below(opening.width())
  for _ in 0..rng.between(1, 14) {
    // Staying at one column brings down fruit from high up, as soon as it can come.
    while pyramid.at(0, column) is none or rng.below(3) == 0 { column = rng.below(pyramid.width()) }
    tomato = pyramid.pull(column)
    way.push(column)
    if orders.last()?.ripeness == tomato.ripeness {
      orders[orders.size - 1].weight += tomato.weight
    } else if orders.size < 5 and rng.below(2) == 0 {
      orders.push(Order { weight: tomato.weight, ripeness: tomato.ripeness })
    }
  }

  // A tomato that was meant for the sauce may fit a bag and spoil its sum, so some orders may go.
  served = played(Stall(opening, orders), way).sold.size
  stall = Stall(opening, orders[..served])
  (stall, played(stall, way).pulls)
}

fn played(take stall: Stall, columns: [Int]) -> Stall {
  for column in columns { _ = stall.pull(column) }
  stall
}

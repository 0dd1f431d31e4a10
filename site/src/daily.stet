// The stall of the day, which is made from the date and so is the same for everyone.
import random { Rng }
import time { Date }
import ./order { Order }
import ./puzzle { Puzzle }
import ./pyramid { Pyramid, Row, tomato_count }
import ./solver
import ./stall { Stall }
import ./tomato { Ripeness, Tomato }

const width = 6
const very_ripe_count = 3
const least_par = 7
const most_par = 9
const least_orders = 3
const most_orders = 4
const search_width = 500

pub fn id_for(date: Date) -> Text { "{date}" }

// Tries one stall after another, until the solver is sure of a par that's worth playing for.
pub fn for_date(date: Date) -> Puzzle {
  // Par can't be beaten.
  claim every columns: List<Int> {
    if result.opening.position().is_finished_by(columns) { columns.size >= result.par() }
  }

  // Its score is saved under its own date.
  claim result.id == "{date}"

  var rng = random.new(date.day_number())
  loop {
    pyramid = random_pyramid(edit rng)
    orders = rehearse(pyramid, edit rng) else continue
    opening = Stall(pyramid, orders)
    :shortest(solution) = solver.solve(opening, search_width, max_pulls: most_par) else continue
    if solution.size < least_par { continue }
    advice =
      "Picked fresh for {date}. Everyone gets the same pyramid, and there's a new one each day."

    // Par can be made, so Puzzle's own check of that never fails.
    prove opening.pulls.is_empty() and opening.position().is_finished_by(solution)
    return Puzzle { id: id_for(date), title: "Stall of the day", advice, opening, solution }
  }
}

fn random_pyramid(edit rng: Rng) -> Pyramid {
  var crate = List.filled_by(tomato_count(width), i => {
    if i < very_ripe_count { Ripeness.very_ripe } else { Ripeness.all[i % 3] }
  })

  rng.shuffle(edit crate)

  var rows = List<Row>(), id = 0
  for length in reverse 1..=width {
    var row: Row = []
    for _ in 0..length {
      row.push(Tomato { id, weight: 1 + rng.below(9), ripeness: crate[id] })
      id += 1
    }

    rows.push(row)
  }

  Pyramid.stack(rows) else panic("a full pyramid has no holes")
}

// Pulls at random, and writes orders for some of what comes out. A run of one ripeness makes one
// order.
fn rehearse(take pyramid: Pyramid, edit rng: Rng) -> List<Order>? {
  var orders = List<Order>()
  for _ in 0..most_par {
    column = rng.below(width)
    if pyramid.at(0, column) is none { return none }
    tomato = pyramid.pull(column)
    if orders.last()?.ripeness == tomato.ripeness {
      orders[orders.size - 1].weight += tomato.weight
    } else if rng.below(2) == 0 {
      orders.push(Order { weight: tomato.weight, ripeness: tomato.ripeness })
    }
  }

  if least_orders <= orders.size <= most_orders { orders } else { none }
}

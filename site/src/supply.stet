// A quick and hopeful look at what the pyramid could still supply, which ignores how tomatoes roll.
import ./order { Order }
import ./pile { Pile }
import ./position { Position, plays_in_two_parts }
import ./pyramid { Pyramid }
import ./stall { Stall }
import ./tomato { Kind, Ripeness, Tomato }

part proofs/supply

// Either a number of further pulls that can't be beaten, or the first order that can't be filled.
pub type Outlook = at_least(pulls: Int) | short_for(order: Int)

pub fn outlook(stall: Stall) -> Outlook {
  // It never overestimates, and never calls a game lost that can still be finished.
  claim every columns: List<Int> {
    if stall.position().is_finished_by(columns) {
      result is :at_least(pulls) and pulls <= columns.size
    }
  }

  claim if result is :at_least(pulls) { pulls >= 0 }

  // An order that it names is still waiting, and no way of playing on fills it.
  claim if result is :short_for(order) {
    stall.sold.size <= order < stall.orders.size
      and every columns: List<Int> { not stall.position().serves(columns, order + 1) }
  }

  wanted = stall.wanted() else return :at_least(0)
  var pulls = 0
  for i in stall.sold.size..stall.orders.size {
    // The customers ahead of this one can't all be served in fewer pulls.
    invariant takes_at_least(stall.position(), i, pulls)

    order = if i == stall.sold.size { wanted } else { stall.orders[i] }
    filled_at = soonest(stall.pyramid, order, pulls)
    proof one_more_customer(stall.position(), i, pulls, filled_at)
    pulls = filled_at else return :short_for(i)
  }

  :at_least(pulls)
}

// The soonest pull that could fill an order that's begun after `start` pulls. Each tomato takes a
// pull of its own, and one that's high up first has to come down, by a row at a time.
fn soonest(pyramid: Pyramid, order: Order, start: Int) -> Int? {
  claim allows_every_bag(result, Pile.of(pyramid), order.ripeness, order.weight, start)
  claim if result is some(pull) { pull >= 1 }

  can_ripen = pyramid.rows.any(row => row.any(place => place?.ripeness == :very_ripe))
  spec pile = Pile.of(pyramid)
  spec need = Need { ripeness: order.ripeness, can_ripen }
  var best: Int? = none
  var fewest: List<Int?> = List.filled(order.weight + 1, none)
  fewest[0] = 0
  for height, row in pyramid.rows {
    invariant every total in 0..fewest.size {
      fewest[total] == fewest_of(need.stock(pile, height), total)
    }

    for column, place in row {
      spec offered = need.stock(pile, height) + need.row_stock(pile, height)[..column]

      invariant every total in 0..fewest.size { fewest[total] == fewest_of(offered, total) }

      if place is some(tomato) and may_suit(tomato, order, if can_ripen { height } else { 0 }) {
        offer(edit fewest, tomato.weight)
      }
    }

    count = fewest[order.weight] else continue
    pull = max(start + count, height + 1)
    best = min(pull, best else pull)
  }

  best
}

fn may_suit(tomato: Tomato, order: Order, most_steps: Int) -> Bool {
  0 <= Int(order.ripeness) - Int(tomato.ripeness) <= most_steps
}

// `fewest[n]` is the fewest tomatoes that weigh n ounces. This lets it use one more tomato.
fn offer(edit fewest: List<Int?>, weight: Int) {
  proved require weight >= 1
  claim fewest.size == old fewest.size
  claim every total in 0..fewest.size {
    fewest[total]
      == if total >= weight and (old fewest)[total - weight] is some(others) {
        some(min(others + 1, (old fewest)[total] else (others + 1)))
      } else {
        (old fewest)[total]
      }
  }

  for total in reverse weight..fewest.size {
    others = fewest[total - weight] else continue
    fewest[total] = min(others + 1, fewest[total] else (others + 1))
  }
}

// A quick and hopeful look at what the pyramid could still supply, which ignores how tomatoes roll.
import ./order { Order }
import ./pyramid { Pyramid }
import ./stall { Stall }
import ./tomato { Tomato }

// Either a number of further pulls that can't be beaten, or the first order that can't be filled.
pub type Outlook = at_least(pulls: Int) | short_for(order: Int)

pub fn outlook(stall: Stall) -> Outlook {
  wanted = stall.wanted() else return :at_least(0)
  var pulls = 0
  for i in stall.sold.size..stall.orders.size {
    order = if i == stall.sold.size { wanted } else { stall.orders[i] }
    pulls = soonest(stall.pyramid, order, pulls) else return :short_for(i)
  }

  :at_least(pulls)
}

// The soonest pull that could fill an order that's begun after `start` pulls. Each tomato takes a
// pull of its own, and one that's high up first has to come down, by a row at a time.
fn soonest(pyramid: Pyramid, order: Order, start: Int) -> Int? {
  can_ripen = pyramid.rows.any(row => row.any(place => place?.ripeness == :very_ripe))
  var best: Int? = none
  var fewest: List<Int?> = List.filled(order.weight + 1, none)
  fewest[0] = 0
  for height, row in pyramid.rows {
    for place in row {
      if place is some(tomato) and may_suit(tomato, order, if can_ripen { height } else { 0 }) {
        offer(edit fewest, tomato.weight)
      }
    }

    count = fewest[order.weight] else continue
    pull = max(start + count, height + 1)
    best = min(pull, best else pull)
  }

  best
}

fn may_suit(tomato: Tomato, order: Order, most_steps: Int) -> Bool {
  0 <= Int(order.ripeness) - Int(tomato.ripeness) <= most_steps
}

// `fewest[n]` is the fewest tomatoes that weigh n ounces. This lets it use one more tomato.
fn offer(edit fewest: List<Int?>, weight: Int) {
  for total in reverse weight..fewest.size {
    others = fewest[total - weight] else continue
    fewest[total] = min(others + 1, fewest[total] else (others + 1))
  }
}

// Looks for the fewest pulls that fill every order, for pars and hints.
import ./position { Position }
import ./stall { Stall, passes_through }
import ./supply
import ./tomato { Kind }

part proofs/solver

// A route lists every pull from the start of the game, including those that were already made.
pub type Answer = shortest(route: List<Int>) | found(route: List<Int>) | impossible | unknown

pub fn Answer.route(self) -> List<Int>? {
  claim result == if self is :shortest(route) | :found(route) { some(route) } else { none }

  match self {
    :shortest(route) | :found(route) => route
    :impossible | :unknown => none
  }
}

// No list is longer than this, so a search of this width drops nothing.
pub const full_width = 1 << 56

data Lead { stall: Stall, pulls_left: Int }

// Tries every first pull, then every second one, and so on, up to `max_pulls` in all. To bound the
// time, only the `width` most hopeful positions go on from each round. Once any has been dropped,
// the answer can't be :shortest or :impossible.
pub fn solve(start: Stall, width: Size, max_pulls: Int = Int.max_value()) -> Answer {
  claim if result is :shortest(route) | :found(route) { start.is_finished_by(route) }

  // No way to finish beats a route that it calls the shortest.
  claim every columns: List<Int> {
    if result is :shortest(route) and start.position().is_finished_by(columns) {
      route.size <= start.pulls.size + columns.size
    }
  }

  // It never calls a game impossible that can be finished within the limit.
  claim every columns: List<Int> {
    if result == :impossible and start.position().is_finished_by(columns) {
      start.pulls.size + columns.size > max_pulls
    }
  }

  claim if width == full_width { result is :shortest(_) | :impossible }

  var leads: List<Lead> = [Lead { stall: start, pulls_left: 0 }]
  var is_thorough = true
  spec var rounds = 0
  while not leads.is_empty() {
    invariant every lead in leads { start.leads_to(lead.stall) }
    invariant rounds >= 0,
      every lead in leads { lead.stall.pulls.size == start.pulls.size + rounds }
    invariant rounds == 0 or leads.is_empty() or start.pulls.size + rounds <= max_pulls
    invariant if is_thorough { misses_no_way(start, leads, rounds, max_pulls) }

    if leads.first_where(lead => lead.stall.is_finished()) is some(winner) {
      return if is_thorough { :shortest(winner.stall.pulls) } else { :found(winner.stall.pulls) }
    }

    if leads.size > width {
      leads.sort_by(lead => lead.pulls_left)
      leads.truncate(width)
      is_thorough = false
    }

    spec earlier = leads
    leads = one_pull_later(leads, max_pulls)
    prove every lead in leads { start.leads_to(lead.stall) } by {
      is_reached(start, earlier, lead.stall)
    }

    proof if is_thorough {
      still_misses_no_way(start, earlier, leads, rounds, max_pulls)
    }

    spec rounds += 1
  }

  if is_thorough { :impossible } else { :unknown }
}

fn one_pull_later(leads: [Lead], max_pulls: Int) -> List<Lead> {
  proved require every lead in leads { is_in_round(lead.stall, leads[0].stall, 0) }
  claim every lead in result {
    follows_one_of(leads, lead.stall) and lead.stall.pulls.size <= max_pulls
  }

  claim every lead in leads { is_explored(lead.stall, result, max_pulls) }

  var later = List<Lead>(), seen = Set<Text>()
  for done, lead in leads {
    invariant leads.is_empty() or covers_all_seen(later, seen, leads[0].stall, max_pulls)

    for column in 0..lead.stall.pyramid.width() {
      invariant every it in later {
        follows_one_of(leads, it.stall) and it.stall.pulls.size <= max_pulls
      }

      invariant covers_all_seen(later, seen, leads[0].stall, max_pulls)
      invariant every i in 0..done { is_explored(leads[i].stall, later, max_pulls) }
      invariant every tried in 0..column { covers_pull(later, lead.stall, tried, max_pulls) }

      stall = lead.stall.after([column]) else continue
      prove is_in_round(stall, leads[0].stall, 1)
      proof only_twins_share_a_text(stall)
      if not seen.add(position(stall)) { continue }
      :at_least(pulls_left) = supply.outlook(stall) else continue
      if stall.pulls.size + pulls_left <= max_pulls { later.push(Lead { stall, pulls_left }) }
    }
  }

  later
}

// Two stalls with the same text play alike from here on. Each place takes one character.
fn position(stall: Stall) -> Text {
  claim result.bytes == text_of(stall)

  var text = "{stall.sold.size} {stall.wanted()?.weight else 0} "
  for row in stall.pyramid.rows {
    for place in row {
      text.push(if place is some(it) { u8('0' + Int(it.ripeness) * 10 + it.weight) } else { '.' })
    }
  }

  text
}

// What the page says about the game.
import ./check { Verdict }
import ./customer { Customer }
import ./forecast
import ./puzzle { Puzzle }
import ./pyramid { Row }
import ./solver { Answer }
import ./stall { Stall }

pub const list_is_full = "My stalls is full, so this stall isn't listed. Remove one to make room."

pub fn shortage(puzzle: Puzzle, position: Int) -> Text {
  "What's left can't fill {Customer.in_line(puzzle, position).called}'s order. Undo, or restart."
}

pub fn situation(puzzle: Puzzle, stall: Stall) -> Text {
  wanted = stall.wanted() else return "Everyone is served!"
  name = Customer.in_line(puzzle, stall.sold.size).called
  need = "{wanted.weight} oz of {wanted.ripeness.label}"
  if stall.pulls.is_empty() { return "{name} wants {need}. Pull from the bottom row." }
  if stall.bag.is_empty() { "{name} wants {need}." } else { "{name} needs another {need}." }
}

// Gives none if that column can't be pulled.
pub fn preview(puzzle: Puzzle, stall: Stall, column: Int) -> Text? {
  name = Customer.in_line(puzzle, stall.sold.size).called
  wanted = try stall.wanted()
  fate = match try stall.fate(column) {
    :fills_bag => "This fills {name}'s bag!"
    :joins_bag => "This goes in {name}'s bag."
    :wrong_ripeness => "It isn't {wanted.ripeness.label}, so it's for the sauce."
    :too_heavy => "It's too heavy, so it's for the sauce."
  }

  ripening = forecast.rolls(stall.pyramid, column).count(roll => roll.ripens)
  if ripening == 0 {
    fate
  } else {
    "{fate} {ripening.with_noun("tomato", "tomatoes")} will ripen."
  }
}

pub fn hint(puzzle: Puzzle, stall: Stall, answer: Answer) -> Text {
  match answer {
    :impossible => "There's no way to finish from here. Undo, and ask again."
    :unknown => "There's no clear way to finish from here. Undo, and ask again."
    :shortest(route) | :found(route) => {
      column = route[stall.pulls.size]
      tomato = stall.pyramid.at(0, column) else panic("a route only pulls what's there")
      goal = promise(puzzle, route.size)
      "Pull number {column + 1}, the {tomato.weight} oz {tomato.ripeness.label}. You can {goal}."
    }
  }
}

fn promise(puzzle: Puzzle, pulls: Int) -> Text {
  if pulls != puzzle.par() { return "finish in {pulls} pulls" }
  if puzzle.has_target() { "meet the target" } else { "make par" }
}

// How a finished game compares with the par or the target.
pub fn standing(puzzle: Puzzle, pulls: Int) -> Text {
  par = puzzle.par()
  if pulls > par { return "It can be done in {par}." }
  if not puzzle.has_target() { return "It can't be done in fewer." }
  if pulls < par {
    "You beat the target of {par}!"
  } else {
    "You met the target. There may be a shorter way."
  }
}

// A headline, and a sentence to go under it.
pub fn verdict(answer: Verdict) -> (Text, Text) {
  match answer {
    :playable(made) if made.is_par => ("Par {made.solution.size}.", "No shorter way exists.")
    :playable(made) =>
      ("Target {made.solution.size}.", "A way was found, but there may be a shorter one.")
    :impossible => ("It can't be finished.", "No way of pulling fills every order.")
    :unknown => ("Check couldn't tell.", "Try a simpler stall, with fewer rows or orders.")
  }
}

pub fn row(places: Row) -> Text {
  places.map(place => place.map(it => "{it.weight} oz {it.ripeness.label}") else "empty").join(", ")
}

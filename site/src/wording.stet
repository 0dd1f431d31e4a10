// What the page says about the game.
import ./customer { Customer }
import ./puzzle { Puzzle }
import ./stall { Stall }

pub fn shortage(puzzle: Puzzle, position: Int) -> Text {
  "What's left can't fill {Customer.in_line(puzzle, position).called}'s order. Undo, or restart."
}

pub fn situation(puzzle: Puzzle, stall: Stall) -> Text {
  wanted = stall.wanted() else return "Everyone is served!"
  name = Customer.in_line(puzzle, stall.sold.size).called
  need = "{wanted.weight} oz of {wanted.ripeness.label}"
  if stall.pulls.is_empty() { return "{name} wants {need}. Pull from the bottom row." }
  if stall.bag.is_empty() { "{name} wants {need}." } else { "{name} needs another {need}." }
}

// A stall that a player has made, and that has passed Check.
import json { Json }
import unicode
import ./design { Design }
import ./puzzle { Puzzle }

pub const longest_title = 30

pub type Title = Text where it.char_count() <= longest_title

// Unless the solution is known to be the shortest, its length is only a target.
pub data Made { title: Title, design: Design, solution: List<Int>, is_par: Bool }
  // This is checked again whenever one is read from storage.
  where design.opening().would_finish(solution)

Made is Json

pub fn Made.name(self) -> Text {
  if unicode.trim(@title).is_empty() { "My stall" } else { @title }
}

const flipped_ending = " flipped"

pub fn flipped_title(shown: Title) -> Title {
  claim if shown.ends_with(" flipped") {
    result + " flipped" == shown
  } else {
    result == shown.first_chars(22) + " flipped"
  }

  if shown.strip_suffix(flipped_ending) is some(original) { return original }
  shown.first_chars(longest_title - flipped_ending.size) + flipped_ending
}

pub fn Made.puzzle(self) -> Puzzle {
  claim result.id == @design.id() and result.opening == @design.opening()
  claim result.par() == @solution.size and result.has_target() == not @is_par

  advice = if @is_par {
    "Stacked by hand. There's no shorter way than par."
  } else {
    "Stacked by hand. The target can be met, and you may find a shorter way."
  }

  Puzzle {
    id: @design.id(),
    title: @name(),
    advice,
    opening: @design.opening(),
    solution: @solution,
    made: self,
  }
}

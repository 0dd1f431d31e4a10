// Where the player left off. Only pulls are saved, those that were made and those that hints
// promised, and they're replayed under the rules.
import json { Json }
import time { Date }
import ./attempt { Attempt }
import ./daily
import ./design { Design }
import ./levels
import ./made { Made }
import ./puzzle { Puzzle }

pub data Place { pulls: List<Int> = [], promised: List<List<Int>> = [] }
Place is Json

// The puzzle that was played last and the place in it, and then the other puzzles' places, by id.
pub data Bookmark {
  puzzle_id: Text = "",
  pulls: List<Int> = [],
  promised: List<List<Int>> = [],
  others: Map<Text, Place> = Map(),
  // If the last puzzle was a made stall, it's kept here whole, since it may not be in My stalls.
  made: Made? = none,
}

Bookmark is Json

fn Bookmark.place_in(self, puzzle_id: Str) -> Place {
  if puzzle_id == @puzzle_id { return Place { pulls: @pulls, promised: @promised } }
  @others.get(puzzle_id) else Place {}
}

pub fn Bookmark.mark(edit self, attempt: Attempt) {
  spec before = old self
  claim @puzzle_id == attempt.puzzle.id and @made == attempt.puzzle.made

  // Resuming it gives back the same position, and every promise.
  claim @resume(attempt.puzzle).stall.pulls == attempt.stall.pulls
  claim @resume(attempt.puzzle).stall.position() == attempt.stall.position()
  claim every route in attempt.promised { @resume(attempt.puzzle).promised.has(route) }

  // No other puzzle's game changes, and no promise is lost, even one from another tab.
  claim every puzzle: Puzzle {
    puzzle.id == @puzzle_id or @resume(puzzle) == before.resume(puzzle)
  }

  claim before.place_in(@puzzle_id).promised.is_prefix_of(@promised)

  known = @place_in(attempt.puzzle.id).promised
  @others[@puzzle_id] = Place { pulls: @pulls, promised: @promised }
  @others.retain((id, place) => id != attempt.puzzle.id and place != Place {})
  @puzzle_id = attempt.puzzle.id
  @made = attempt.puzzle.made
  @pulls = attempt.stall.pulls
  @promised = known + attempt.promised.filter(route => not known.has(route))
}

// A bookmark for a puzzle that this page doesn't have opens the first stall.
pub fn Bookmark.puzzle(self) -> Puzzle {
  if @made is some(made) { return made.puzzle() }
  if Date.parse(@puzzle_id) is some(date) { return daily.for_date(date) }
  levels.all.first_where(level => level.id == @puzzle_id) else levels.all[0]
}

pub fn Bookmark.resume(self, puzzle: Puzzle) -> Attempt {
  place = @place_in(puzzle.id)
  Attempt.resume(puzzle, place.pulls, place.promised)
}

// A made stall shares no game or score with a numbered or a daily one.
pub proof fn made_stalls_stand_apart(design: Design, date: Date) {
  claim design.id() != daily.id_for(date)
  claim every level in levels.all { design.id() != level.id }
}

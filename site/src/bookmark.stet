// Where the player left off. Only pulls are saved, those that were made and those that hints
// promised, and they're replayed under the rules.
import json { Json }
import time { Date }
import ./attempt { Attempt }
import ./daily
import ./levels
import ./made { Made }
import ./puzzle { Puzzle }

pub data Place { pulls: List<Int> = [], promised: List<List<Int>> = [] }
Place is Json

pub data Bookmark {
  // The puzzle that was played last. If that's a made stall, it's kept here whole, since it may not
  // be in My stalls.
  puzzle_id: Text,
  made: Made?,
  // The player's place in each puzzle, by its id.
  places: Map<Text, Place>,
}

fn Bookmark.place_in(self, puzzle_id: Str) -> Place { @places.get(puzzle_id) else Place {} }

fn Place.promising(self, routes: [List<Int>]) -> Place {
  Place { ..self, promised: @promised + routes.filter(route => not @promised.has(route)) }
}

// Saves this as its puzzle's game, and makes that the puzzle that was played last.
pub fn Bookmark.mark(edit self, attempt: Attempt) {
  spec before = old self
  claim @puzzle_id == attempt.puzzle.id and @made == attempt.puzzle.made

  // Resuming it gives back the same position, and every promise.
  claim @resume(attempt.puzzle).stall.pulls == attempt.stall.pulls
  claim @resume(attempt.puzzle).stall.position() == attempt.stall.position()
  claim every route in attempt.promised { @resume(attempt.puzzle).promised.has(route) }

  // No other puzzle's game changes, and no promise is lost, even one from another tab.
  claim every puzzle: Puzzle {
    puzzle.id == @puzzle_id or @resume(puzzle) == before.resume(puzzle)
  }

  claim every id: Text { id == @puzzle_id or @place_in(id) == before.place_in(id) }
  claim before.place_in(@puzzle_id).promised.is_prefix_of(@place_in(@puzzle_id).promised)

  known = @place_in(attempt.puzzle.id).promising(attempt.promised)
  @puzzle_id = attempt.puzzle.id
  @made = attempt.puzzle.made

  // An empty place isn't worth its room.
  @places.retain((id, place) => id != attempt.puzzle.id and place != Place {})
  @places[@puzzle_id] = Place { ..known, pulls: attempt.stall.pulls }
}

// Asking for a hint isn't playing, so this leaves alone a game that another tab has played since.
pub fn Bookmark.keep_promises(edit self, attempt: Attempt) {
  spec before = old self
  claim @puzzle_id == before.puzzle_id and @made == before.made
  claim every route in attempt.promised { @resume(attempt.puzzle).promised.has(route) }

  // No game changes, and no promise is lost.
  claim every id: Text {
    @place_in(id).pulls == before.place_in(id).pulls
      and before.place_in(id).promised.is_prefix_of(@place_in(id).promised)
  }

  @places[attempt.puzzle.id] = @place_in(attempt.puzzle.id).promising(attempt.promised)
}

// Gives the game to play at the chosen puzzle, in a tab that's showing this one.
pub fn Bookmark.choose(edit self, chosen: Puzzle, shown: Attempt) -> Attempt {
  spec before = old self
  spec last = before.resume(chosen)

  // It's the game that was last played there, whatever the tab shows, unless that was finished.
  claim result.puzzle == chosen
  claim if last.stall.is_finished() {
    result.stall.pulls.is_empty()
  } else {
    result.stall.pulls == last.stall.pulls
  }

  claim every route in before.place_in(chosen.id).promised {
    if chosen.opening.is_finished_by(route) { result.promised.has(route) }
  }

  // That's now the game that's saved there, and no other puzzle's game changes.
  claim if @resume(chosen) returns saved { saved.stall.pulls == result.stall.pulls }
  claim every id: Text {
    id == chosen.id or @place_in(id).pulls == before.place_in(id).pulls
  }

  @keep_promises(shown)
  var attempt = @resume(chosen)
  starts_over = attempt.stall.is_finished()
  if starts_over { attempt.rewind_to(0) }

  // Choosing the very game on show changes nothing here, so it mustn't take the place of another
  // tab's stall as the one that a new tab opens.
  if starts_over or not attempt.is_same_game(shown) { @mark(attempt) }
  attempt
}

// A bookmark for a puzzle that this page doesn't have opens the first stall.
pub fn Bookmark.puzzle(self) -> Puzzle {
  if @made is some(made) { return made.puzzle() }
  if Date.parse(@puzzle_id) is some(date) { return daily.for_date(date) }
  levels.all.first_where(level => level.id == @puzzle_id) else levels.all[0]
}

pub fn Bookmark.resume(self, puzzle: Puzzle) -> Attempt {
  place = @place_in(puzzle.id)
  Attempt.resume(puzzle, place.pulls, place.promised)
}

// How a bookmark is laid out in the browser's storage. The last puzzle's place stands apart, since
// the page once saved no other, and what it wrote then still has to open.
pub data Written {
  puzzle_id: Text = "",
  pulls: List<Int> = [],
  promised: List<List<Int>> = [],
  others: Map<Text, Place> = Map(),
  made: Made? = none,
}

Written is Json

pub fn Written.read(take self) -> Bookmark {
  Written { puzzle_id, pulls, promised, others, made } = take self
  var places = others
  places[puzzle_id] = Place { pulls, promised }
  Bookmark { puzzle_id, made, places }
}

fn Bookmark.write(take self) -> Written {
  Bookmark { puzzle_id, made, places } = take self
  var others = places
  last = others.swap_remove(puzzle_id) else Place {}
  Written { puzzle_id, pulls: last.pulls, promised: last.promised, others, made }
}

pub fn Written.amend<R>(edit self, change: fn(edit Bookmark) -> R) -> R {
  var bookmark = replace(edit self, Written {}).read()
  answer = change(edit bookmark)
  self = bookmark.write()
  answer
}

pub proof fn loses_nothing_in_writing(bookmark: Bookmark) {
  spec back = bookmark.write().read()
  claim back.puzzle_id == bookmark.puzzle_id and back.made == bookmark.made
  claim every id: Text { back.place_in(id) == bookmark.place_in(id) }
}

// The game that's being played.
import storage
import ./bookmark { Bookmark }
import ./forecast
import ./hint
import ./puzzle { Puzzle }
import ./scores { Scores }
import ./solver { Answer }
import ./sound
import ./stall { Stall }

live saved_scores = storage.slot("scores", Scores {})
pub live scores = @saved_scores.value

// The bookmark is read only as the page opens, so that each tab can play its own game.
live bookmark = storage.slot("bookmark", Bookmark {})
pub var puzzle = @bookmark.value.puzzle()
pub var stall = @bookmark.value.resume(@puzzle)

// The column whose pull is being previewed.
pub var aim: Int? = none
pub var is_using_finger = false

// The ids of the tomatoes that the last pull ripened.
pub var just_ripened: List<Int> = []

// Every route that a hint has offered since this puzzle was opened.
var promised = @bookmark.value.routes_for(@puzzle)
pub var shown_hint: Answer? = none
pub live hinted_column = @shown_hint?.route()?.get(@stall.pulls.size)

pub fn show_hint() {
  if @stall.is_finished() { return }
  answer = hint.find(@puzzle, @stall, @promised)
  if answer.route() is some(route) and not @promised.has(route) {
    @promised.push(route)
    save_bookmark()
  }

  @shown_hint = answer
  @aim = none
}

pub fn use_finger(is_finger: Bool) { @is_using_finger = is_finger }

pub fn aim_at(column: Int) { @aim = column }

pub fn stop_aiming_at(column: Int) {
  if @aim == column { @aim = none }
}

pub fn pull(column: Int) {
  fate = @stall.fate(column) else return
  rolls = forecast.rolls(@stall.pyramid, column)
  _ = @stall.pull(column)
  sound.play_pull(fate, rolls)
  @just_ripened = rolls.filter(roll => roll.ripens).map(roll => roll.landed.id)
  note_change()
  if @is_using_finger { @aim = none }
  if @stall.is_finished() { record_score(@puzzle.id, @stall) }
}

fn record_score(puzzle_id: Str, finished: Stall) {
  @saved_scores.change(it => it.record(puzzle_id, finished))
}

// Choosing the puzzle that's under way carries on with it.
pub fn open(chosen: Puzzle) {
  if chosen.id == @puzzle.id and not @stall.is_finished() { return }
  @puzzle = chosen
  @promised = []
  restart()
}

pub fn undo() {
  if not @stall.pulls.is_empty() { rewind_to(@stall.pulls.size - 1) }
}

pub fn restart() { rewind_to(0) }

// Going back is replaying fewer pulls, so it can't reach a position that the rules wouldn't.
fn rewind_to(pull_count: Int) {
  @stall =
    @puzzle.opening.after(@stall.pulls[..pull_count]) else panic("these pulls were made before")
  @aim = none
  @just_ripened = []
  note_change()
}

fn note_change() {
  @shown_hint = none
  save_bookmark()
}

fn save_bookmark() {
  @bookmark.set(Bookmark { puzzle_id: @puzzle.id, pulls: @stall.pulls, promised: @promised })
}

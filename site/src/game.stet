// The game as the player sees and hears it. progress.stet holds the game itself, and saves it.
import widgets/toasts
import ./collection { Source }
import ./forecast
import ./made { Made }
import ./my_stalls
import ./progress
import ./puzzle { Puzzle }
import ./solver { Answer }
import ./sound
import ./wording

pub live puzzle = progress.attempt.puzzle
pub live stall = progress.attempt.stall

// The column whose pull is being previewed.
pub var aim: Int? = none
pub var is_using_finger = false

// The ids of the tomatoes that the last pull ripened.
pub var just_ripened: List<Int> = []

pub var shown_hint: Answer? = none
pub live hinted_column = @shown_hint?.route()?.get(@stall.pulls.size)

// The hint that's on show is never one for another position.
tested claim if @shown_hint?.route() is some(route) {
  route[..@stall.pulls.size] == @stall.pulls and @puzzle.opening.would_finish(route)
}

pub fn show_hint() {
  if @stall.is_finished() { return }
  @aim = none

  // A search holds up the page, and a held key asks many times a second.
  if @shown_hint is not none { return }
  @shown_hint = progress.ask_for_hint()
}

pub fn use_finger(is_finger: Bool) { @is_using_finger = is_finger }

pub fn aim_at(column: Int) { @aim = column }

pub fn stop_aiming_at(column: Int) {
  if @aim == column { @aim = none }
}

pub fn pull(column: Int) {
  fate = @stall.fate(column) else return
  rolls = forecast.rolls(@stall.pyramid, column)
  sound.play_pull(fate, rolls)
  progress.make_pull(column)
  @just_ripened = rolls.filter(roll => roll.ripens).map(roll => roll.landed.id)
  @shown_hint = none
  if @is_using_finger { @aim = none }
}

pub fn open(chosen: Puzzle) {
  shown = copy progress.attempt
  progress.choose(chosen)
  if not progress.attempt.is_same_game(shown) { clear_marks() }
}

// The stall is played even if there's no room to list it.
pub action list_and_open(made: Made, source: Source) {
  overlap if running

  open(made.puzzle())
  if not await my_stalls.add(made, source) {
    toasts.show(wording.list_is_full, kind: :warning, duration: 10s)
  }
}

pub fn undo() {
  if not @stall.pulls.is_empty() { rewind_to(@stall.pulls.size - 1) }
}

pub fn restart() { rewind_to(0) }

fn rewind_to(pull_count: Int) {
  clear_marks()
  progress.rewind_to(pull_count)
}

fn clear_marks() {
  @aim = none
  @just_ripened = []
  @shown_hint = none
}

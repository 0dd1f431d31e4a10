// The game that's being played.
import storage
import widgets/toasts
import ./attempt { Attempt }
import ./bookmark { Bookmark }
import ./collection { Source }
import ./forecast
import ./made { Made }
import ./my_stalls
import ./puzzle { Puzzle }
import ./scores { Scores }
import ./solver { Answer }
import ./sound
import ./stall { Stall }
import ./wording

live saved_scores = storage.slot("scores", Scores {})
pub live scores = @saved_scores.value

// Each tab plays its own game. A new one takes up the game that was last played in any of them.
live bookmark = storage.slot("bookmark", Bookmark {})
live tab_bookmark = storage.slot("tab-bookmark", Bookmark {}, area: :tab)
var attempt = take_up(@tab_bookmark.found else @bookmark.value)
pub live puzzle = @attempt.puzzle
pub live stall = @attempt.stall

// A tab's own storage can have room when the rest is full. If this tab's last move couldn't be
// saved for the others, this is the text that it failed to replace.
live unreplaced = storage.slot<Text?>("tab-unreplaced", none, area: :tab)

// The column whose pull is being previewed.
pub var aim: Int? = none
pub var is_using_finger = false

// The ids of the tomatoes that the last pull ripened.
pub var just_ripened: List<Int> = []

pub var shown_hint: Answer? = none
pub live hinted_column = @shown_hint?.route()?.get(@stall.pulls.size)

// The hint that's on show is never one for another position.
tested claim if @shown_hint?.route() is some(route) {
  route[..@stall.pulls.size] == @stall.pulls and @puzzle.opening.would_finish(route)
}

fn take_up(saved: Bookmark) -> Attempt { saved.resume(saved.puzzle()) }

// Another tab may move on before this one has made a pull.
task keep_the_first_game { save_in_tab(@attempt) }

// If no tab has saved anything since, that move is still the latest, even after a reload.
task retry_the_last_move {
  if @unreplaced.value == stored_bookmark() { save_move(@attempt) }
}

fn stored_bookmark() -> Text { Storage.get(:local, "bookmark") else "" }

// Any tab may rename the made stall that this one is playing.
task follow_renaming {
  restart on my_stalls.find(@puzzle.id)

  if my_stalls.find(@puzzle.id) is some(listed) { rename_to(listed.puzzle()) }
}

fn rename_to(renamed: Puzzle) {
  if renamed == @puzzle { return }
  @attempt = Attempt.resume(renamed, @stall.pulls, @attempt.promised)
  save_in_tab(@attempt)
}

pub fn show_hint() {
  if @stall.is_finished() { return }
  @aim = none

  // A search holds up the page, and a held key asks many times a second.
  if @shown_hint is not none { return }
  known_routes = @attempt.promised.size
  @shown_hint = @attempt.ask_for_hint()
  if @attempt.promised.size > known_routes { save_promises(@attempt) }
}

pub fn use_finger(is_finger: Bool) { @is_using_finger = is_finger }

pub fn aim_at(column: Int) { @aim = column }

pub fn stop_aiming_at(column: Int) {
  if @aim == column { @aim = none }
}

pub fn pull(column: Int) {
  fate = @stall.fate(column) else return
  rolls = forecast.rolls(@stall.pyramid, column)
  @attempt.pull(column)
  sound.play_pull(fate, rolls)
  @just_ripened = rolls.filter(roll => roll.ripens).map(roll => roll.landed.id)
  @shown_hint = none
  save_move(@attempt)
  if @is_using_finger { @aim = none }
  if @stall.is_finished() { record_score(@puzzle.id, @stall) }
}

fn record_score(puzzle_id: Str, finished: Stall) {
  @saved_scores.change(it => it.record(puzzle_id, finished))
}

// Choosing a puzzle carries on with the game that was last played there, in any tab, or starts over
// if that was finished.
pub fn open(chosen: Puzzle) {
  shown = copy @attempt
  @attempt = @bookmark.change(it => it.choose(chosen, shown))
  save_in_tab(@attempt)
  if not @attempt.is_same_game(shown) { clear_marks() }
}

// The stall is played even if there's no room to list it.
pub action list_and_open(made: Made, source: Source) {
  overlap if running

  open(made.puzzle())
  if not await my_stalls.add(made, source) {
    toasts.show(wording.list_is_full, kind: :warning, duration: 10s)
  }
}

pub fn undo() {
  if not @stall.pulls.is_empty() { rewind_to(@stall.pulls.size - 1) }
}

pub fn restart() { rewind_to(0) }

fn rewind_to(pull_count: Int) {
  clear_marks()
  if pull_count == @stall.pulls.size { return }
  @attempt.rewind_to(pull_count)
  save_move(@attempt)
}

fn clear_marks() {
  @aim = none
  @just_ripened = []
  @shown_hint = none
}

// This replaces whatever any tab played there, so it's only for a move that changed the game.
fn save_move(played: Attempt) {
  @bookmark.change(it => it.mark(played))
  @unreplaced.set(if @bookmark.has_failed { stored_bookmark() } else { none })
  save_in_tab(played)
}

fn save_promises(hinted: Attempt) {
  @bookmark.change(it => it.keep_promises(hinted))
  save_in_tab(hinted)
}

fn save_in_tab(played: Attempt) { @tab_bookmark.change(it => it.mark(played)) }

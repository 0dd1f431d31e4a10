// The player's progress: this tab's game, each stall's saved pulls and promises, and the best
// scores. Only this file can change the game, so no change goes unsaved.
//
// Each tab plays its own game, and keeps it through a reload. The tabs also share a game for each
// stall, and there the latest move wins. A new tab takes up the stall that was played last.
import storage
import ./attempt { Attempt }
import ./bookmark { Bookmark, Written }
import ./my_stalls
import ./puzzle { Puzzle }
import ./scores { Scores }
import ./solver { Answer }

const shared_key = "bookmark"

live shared = storage.slot(shared_key, Written {})
live own = storage.slot("tab-bookmark", Written {}, area: :tab)

// A slot holds on to a change that it couldn't save, so `shared` can be ahead of what the other
// tabs see. This slot is only read, and so has just what they do.
live shared_text = storage.slot(shared_key, "", from_text: as_written)

// A tab's own storage can have room when the rest is full. If this tab's last move couldn't be
// shared, this is the text that it failed to replace.
live unreplaced = storage.slot<Text?>("tab-unreplaced", none, area: :tab)

live saved_scores = storage.slot("scores", Scores {})
pub live scores = @saved_scores.value

pub var attempt = take_up(@own.found else @shared.value)

fn as_written(text: Str) -> Text? { text }

fn take_up(take written: Written) -> Attempt {
  saved = written.read()
  saved.resume(saved.puzzle())
}

type Occasion = move | promise | choice(Puzzle) | no_play

// Every occasion saves the game for this tab. They differ in what the other tabs get.
fn save(occasion: Occasion) {
  shown = copy @attempt
  match occasion {
    // This replaces whatever any tab played at the stall, so the game has to have changed.
    :move => {
      share(it => it.mark(shown))
      @unreplaced.set(if @shared.has_failed { latest_shared_text() } else { none })
    }
    :promise => share(it => it.keep_promises(shown))
    // Here it's the shared game that wins, and this tab takes it up.
    :choice(chosen) => @attempt = share(it => it.choose(chosen, shown))
    :no_play => {}
  }

  kept = copy @attempt
  @own.change(written => written.amend(it => it.mark(kept)))
}

fn share<R: Owned>(change: pure fn(edit Bookmark) -> R) -> R {
  @shared.change(written => written.amend(change))
}

// A tab that was frozen has missed what the others saved.
fn latest_shared_text() -> Text {
  @shared_text.read_again()
  @shared_text.value
}

// The first game is saved at once, since another tab may move on before this one has made a pull.
// And a move that couldn't be shared is still the latest, if no tab has saved anything since.
task save_the_first_game {
  save(if @unreplaced.value == latest_shared_text() { :move } else { :no_play })
}

// Any tab may rename the made stall that this one is playing.
task follow_renaming {
  restart on my_stalls.find(@attempt.puzzle.id)

  listed = my_stalls.find(@attempt.puzzle.id) else return
  renamed = listed.puzzle()
  if renamed == @attempt.puzzle { return }
  @attempt = Attempt.resume(renamed, @attempt.stall.pulls, @attempt.promised)
  save(:no_play)
}

pub fn make_pull(column: Int) {
  if not @attempt.stall.can_pull(column) { return }
  @attempt.pull(column)
  save(:move)
  if @attempt.stall.is_finished() {
    finished = copy @attempt
    @saved_scores.change(it => it.record(finished.puzzle.id, finished.stall))
  }
}

pub fn rewind_to(pull_count: Int) {
  if pull_count == @attempt.stall.pulls.size { return }
  @attempt.rewind_to(pull_count)
  save(:move)
}

pub fn ask_for_hint() -> Answer {
  known_routes = @attempt.promised.size
  answer = @attempt.ask_for_hint()
  if @attempt.promised.size > known_routes { save(:promise) }
  answer
}

// Carries on with the game that was last played there, in any tab, or starts over if that was
// finished.
pub fn choose(chosen: Puzzle) { save(:choice(chosen)) }

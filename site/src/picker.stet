// The dialog in which to choose a stall.
import icons { Icon }
import locale
import time
import widgets/dialog
import ./daily
import ./diagram { Diagram }
import ./game
import ./levels
import ./puzzle { Puzzle }
import ./rating { Rating }

fn today() -> time.Date { locale.local_date(Clock.now()) else time.date(Clock.now()) }

pub view Picker(on.close, on.make) {
  var todays_id = daily.id_for(today())
  live earned = levels.all.sum(level => game.scores.stars_for(level))

  fn choose(puzzle: Puzzle) {
    game.open(puzzle)
    on.close()
  }

  <dialog.Dialog class="picker" aria-label="The market" on.close={on.close()}>
    <div class="row">
      <h2>"The market"</h2>
      <span id="earned" class="muted">"{@earned} of {levels.all.size * 3} stars"</span>
      <button class="end" on.click={on.close()}>"Close"</button>
    </div>
    // The date is read again, since midnight may have passed while the dialog was open.
    <button id="daily" class="plain tile" on.click={choose(daily.for_date(today()))}>
      <Icon name={icons.sunrise}/>
      <span>"Stall of the day"</span>
      <small>
        if game.scores.best.get(@todays_id) is some(best) {
          "Done in {best} pulls"
        } else {
          "New today"
        }
      </small>
    </button>
    <button id="make" class="plain tile" on.click={on.make()}>
      <Icon name={icons.hammer}/>
      <span>"Make a stall"</span>
    </button>
    <div class="tiles">
      for i, level in levels.all key level.id {
        <button
          id="stall-{i + 1}"
          class="plain tile"
          aria-current={if level.id == game.puzzle.id { "true" }}
          on.click={choose(level)}
        >
          <Diagram class="thumbnail" pyramid={level.opening.pyramid}/>
          <span>"{i + 1}. {level.title}"</span>
          <Rating stars={game.scores.stars_for(level)}/>
        </button>
      }
    </div>
  </dialog.Dialog>
}

// The dialog in which to choose a stall.
import icons { Icon }
import locale
import time
import widgets/dialog
import ./collection
import ./daily
import ./diagram { Diagram }
import ./game
import ./levels
import ./made { Made }
import ./my_stalls
import ./progress
import ./puzzle { Puzzle }
import ./rating { Rating }
import ./share { Share }

fn today() -> time.Date { locale.local_date(Clock.now()) else time.date(Clock.now()) }

pub view Picker(on.close, on.make) {
  var todays_id = daily.id_for(today())
  live earned = levels.all.sum(level => progress.scores.stars_for(level))

  fn choose(puzzle: Puzzle) {
    game.open(puzzle)
    on.close()
  }

  <dialog.Dialog class="picker" aria-label="The market" on.close={on.close()}>
    <div class="row">
      <h2>"The market"</h2>
      <span id="earned" class="muted">"{@earned} of {levels.all.size * 3} stars"</span>
      <button class="end" on.click={on.close()}>"Close"</button>
    </div>
    // The date is read again, since midnight may have passed while the dialog was open.
    <button id="daily" class="plain tile" on.click={choose(daily.for_date(today()))}>
      <Icon name={icons.sunrise}/>
      <span>"Stall of the day"</span>
      <small>
        if progress.scores.best.get(@todays_id) is some(best) {
          "Done in {best} pulls"
        } else {
          "New today"
        }
      </small>
    </button>
    <button id="make" class="plain tile" on.click={on.make()}>
      <Icon name={icons.hammer}/>
      <span>"Make a stall"</span>
    </button>
    <div class="tiles">
      for i, level in levels.all key level.id {
        <Tile
          id="stall-{i + 1}"
          puzzle={level}
          name="{i + 1}. {level.title}"
          on.click={choose(level)}
        />
      }
    </div>
    <section class="mine" aria-labelledby="my-stalls" tabindex="-1">
      <div class="row">
        <h3 id="my-stalls">"My stalls"</h3>
        <span id="listed" class="muted">
          "{my_stalls.all.size} of {collection.capacity}"
          if my_stalls.all.size >= collection.capacity { ". The list is full." }
        </span>
      </div>
      if my_stalls.all.is_empty() {
        <p class="muted">"Stalls that you make, or that friends send you, are kept here."</p>
      }
      <div class="tiles">
        for made in my_stalls.all key made.design.id() {
          <MadeTile made={made} on.choose={choose(value)}/>
        }
      </div>
    </section>
  </dialog.Dialog>
}

view Tile(puzzle: Puzzle, name: Str, ...button) {
  <button class="plain tile" aria-current={if puzzle.id == game.puzzle.id { "true" }} ...>
    <Diagram class="thumbnail" pyramid={puzzle.opening.pyramid}/>
    <span class="name">{name}</span>
    <Rating stars={progress.scores.stars_for(puzzle)}/>
  </button>
}

view MadeTile(made: Made, on.choose: Puzzle) {
  var is_sharing = false
  live puzzle = made.puzzle()

  <article>
    <Tile puzzle={@puzzle} name={@puzzle.title} on.click={on.choose(@puzzle)}/>
    <div class="options">
      <button class="ghost small" aria-label="Share {@puzzle.title}" on.click={@is_sharing = true}>
        <Icon name={icons.share_2}/>"Share"
      </button>
      <button
        class="ghost small icon"
        aria-label="Remove {@puzzle.title}"
        title="Remove"
        on.click={my_stalls.ask_to_remove(made)}
      >
        <Icon name={icons.trash_2}/>
      </button>
    </div>
    if @is_sharing { <Share made={made} on.close={@is_sharing = false}/> }
  </article>
}

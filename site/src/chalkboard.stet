// The board beside the stall, with the puzzle's name, the score and the buttons.
import icons { Icon }
import ./fruit { Swatch }
import ./game
import ./levels
import ./progress
import ./tomato { Ripeness }

pub view Chalkboard() {
  live is_untouched = game.stall.pulls.is_empty()

  <section class="slate chalkboard" aria-labelledby="title" tabindex="-1">
    <hgroup>
      if levels.number(game.puzzle) is some(number) {
        <small>"Stall {number} of {levels.all.size}"</small>
      }
      <h2 id="title">{game.puzzle.title}</h2>
    </hgroup>
    <p>{game.puzzle.advice}</p>
    <dl class.has-target={game.puzzle.has_target()}>
      <div><dt>"Pulls"</dt><dd id="pulls">"{game.stall.pulls.size}"</dd></div>
      <div>
        <dt>
          if game.puzzle.has_target() { "Target" } else { "Par" }
        </dt>
        <dd id="par">"{game.puzzle.par()}"</dd>
      </div>
      if progress.scores.best.get(game.puzzle.id) is some(best) {
        <div><dt>"Best"</dt><dd id="best">"{best}"</dd></div>
      }
    </dl>
    <div class="tools icons-above">
      <button disabled={@is_untouched} on.click={game.undo()}>
        <Icon name={icons.undo_2}/>"Undo"
      </button>
      <button disabled={@is_untouched} on.click={game.restart()}>
        <Icon name={icons.rotate_ccw}/>"Restart"
      </button>
      <button disabled={game.stall.is_finished()} on.click={game.show_hint()}>
        <Icon name={icons.lightbulb}/>"Hint"
      </button>
    </div>
    <ol aria-label="The steps of ripeness">
      for ripeness in Ripeness.all {
        <li><Swatch ripeness={ripeness}/><small>{ripeness.label}</small></li>
      }
    </ol>
  </section>
}

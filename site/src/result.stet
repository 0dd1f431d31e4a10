// The card that's shown when the last customer has been served.
import widgets/dialog
import ./customer { Customer }
import ./flip { open_flipped }
import ./game
import ./levels
import ./portrait { Portrait }
import ./puzzle { stars }
import ./rating { Rating }
import ./wording

table praise(star_count: Int) -> Str {
  3    => "Perfetto!"
  2    => "Molto bene!"
  else => "Everyone is served"
}

pub view ResultCard(must_wait: Bool, on.browse) {
  var is_open = false

  task let_the_last_bag_leave {
    await sleep(1200ms)
    @is_open = true
  }

  fn browse() {
    @is_open = false
    on.browse()
  }

  if @is_open and not must_wait {
    <dialog.Dialog class="result" aria-labelledby="praise" on.close={@is_open = false}>
      <Celebration/>
      <Choices on.browse={browse()}/>
    </dialog.Dialog>
  }
}

view Choices(on.browse) {
  var is_flipping = false
  var refusal: Text? = none

  // This ends with the card, so a slow check can't take the player from whatever they chose next.
  task flip_the_stall {
    run while @is_flipping

    @refusal = none
    @refusal = await open_flipped()
    @is_flipping = false
  }

  fn cancel() {
    @is_flipping = false
    Window.focus("flip")
  }

  <div class="row">
    <button on.click={game.restart()}>"Play again"</button>
    <button id="flip" on.click={@is_flipping = true}>"Play it flipped"</button>
    if levels.following(game.puzzle) is some(next) {
      <button class="primary" autofocus on.click={game.open(next)}>"Next stall"</button>
    } else {
      <button class="primary" autofocus on.click={on.browse()}>"Choose a stall"</button>
    }
  </div>
  <div class="row progress">
    if @is_flipping { <span class="spinner"></span> }
    <p id="flipping" role="status">
      if @is_flipping { "Checking it flipped…" } else { {@refusal else ""} }
    </p>
    if @is_flipping { <button class="link" on.click={cancel()}>"Cancel"</button> }
  </div>
}

view Celebration() {
  pulls = game.stall.pulls.size
  par = game.puzzle.par()

  <div class="crowd">
    for position in 0..game.stall.orders.size {
      <Portrait
        class="face"
        style.animation-delay="{position * 120}ms"
        customer={Customer.in_line(game.puzzle, position)}
        is_happy={true}
      />
    }
  </div>
  <h2 id="praise">{praise(stars(pulls, par))}</h2>
  <div class="stars"><Rating stars={stars(pulls, par)}/></div>
  <p>
    "You filled every bag in {pulls.with_noun("pull", "pulls")}. "
    {wording.standing(game.puzzle, pulls)}
  </p>
}

// The card that's shown when the last customer has been served.
import widgets/dialog
import ./customer { Customer }
import ./game
import ./levels
import ./portrait { Portrait }
import ./puzzle { stars }
import ./rating { Rating }
import ./wording

table praise(star_count: Int) -> Str {
  3    => "Perfetto!"
  2    => "Molto bene!"
  else => "Everyone is served"
}

pub view ResultCard(must_wait: Bool, on.browse) {
  var is_open = false

  task let_the_last_bag_leave {
    await sleep(1200ms)
    @is_open = true
  }

  fn browse() {
    @is_open = false
    on.browse()
  }

  if @is_open and not must_wait {
    <dialog.Dialog class="result" aria-labelledby="praise" on.close={@is_open = false}>
      <Verdict/>
      <div class="row">
        <button on.click={game.restart()}>"Play again"</button>
        if levels.following(game.puzzle) is some(next) {
          <button class="primary" autofocus on.click={game.open(next)}>"Next stall"</button>
        } else {
          <button class="primary" autofocus on.click={browse()}>"Choose a stall"</button>
        }
      </div>
    </dialog.Dialog>
  }
}

view Verdict() {
  pulls = game.stall.pulls.size
  par = game.puzzle.par()

  <div class="crowd">
    for position in 0..game.stall.orders.size {
      <Portrait
        class="face"
        style.animation-delay="{position * 120}ms"
        customer={Customer.in_line(game.puzzle, position)}
        is_happy={true}
      />
    }
  </div>
  <h2 id="praise">{praise(stars(pulls, par))}</h2>
  <div class="stars"><Rating stars={stars(pulls, par)}/></div>
  <p>
    "You filled every bag in {pulls.with_noun("pull", "pulls")}. "
    {wording.standing(game.puzzle, pulls)}
  </p>
}

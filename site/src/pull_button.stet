// The clear button over a tomato in the bottom row. Pointing at it previews the pull.
import ./game
import ./layout

pub view PullButton(column: Int) {
  // A finger can't hover, so its first tap previews and its second pulls.
  var is_first_tap = false

  fn begin_hover() {
    game.use_finger(false)
    game.aim_at(column)
  }

  fn begin_press(is_finger: Bool) {
    @is_first_tap = is_finger and game.aim != column
    game.use_finger(is_finger)
  }

  fn finish_press() {
    if @is_first_tap { game.aim_at(column) } else { game.pull(column) }
    @is_first_tap = false
  }

  pyramid = game.stall.pyramid
  tomato = pyramid.at(0, column) else return
  at = layout.center(pyramid, 0, column)

  <button
    id="pull-{column + 1}"
    class="plain over-fruit"
    class.hinted={game.hinted_column == column}
    aria-label="Pull number {column + 1}: {tomato.weight} oz {tomato.ripeness.label}"
    disabled={not game.stall.can_pull(column)}
    style.left="{at.x / layout.width * 100.0}%"
    style.top="{at.y / layout.height * 100.0}%"
    style.width="{layout.pitch(pyramid) / layout.width * 100.0}%"
    on.pointerenter={if not event.touch { begin_hover() }}
    on.pointerleave={if not event.touch { game.stop_aiming_at(column) }}
    on.focus={game.aim_at(column)}
    on.blur={game.stop_aiming_at(column)}
    on.pointerdown={begin_press(event.touch)}
    on.pointercancel={@is_first_tap = false}
    on.click={finish_press()}
  ></button>
}

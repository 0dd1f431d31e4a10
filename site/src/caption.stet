// The line above the pyramid, which says whatever matters most just now.
import ./game
import ./supply
import ./wording

pub view Caption() {
  live outlook = supply.outlook(game.stall)

  <p id="caption" role="status" class.stuck={@outlook is :short_for(_)}>
    if @outlook is :short_for(position) {
      {wording.shortage(game.puzzle, position)}
    } else {
      {wording.situation(game.puzzle, game.stall)}
    }
  </p>
}

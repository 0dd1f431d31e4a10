// The line above the pyramid, which says whatever matters most just now.
import ./game
import ./supply
import ./wording

pub view Caption() {
  live outlook = supply.outlook(game.stall)

  <p id="caption" role="status" class.stuck={@outlook is :short_for(_)}>
    if @outlook is :short_for(position) {
      {wording.shortage(game.puzzle, position)}
    } else if game.aim is some(column)
        and wording.preview(game.puzzle, game.stall, column) is some(text) {
      {text}
      if game.is_using_finger { " Tap again to pull." }
    } else if game.shown_hint is some(answer) {
      {wording.hint(game.puzzle, game.stall, answer)}
    } else {
      {wording.situation(game.puzzle, game.stall)}
    }
  </p>
}

// Opens the stall that's being played, seen from behind the counter.
import ./design { Design, most_ounces }
import ./game
import ./made { flipped_title }
import ./my_stalls

pub type Refusal = order_too_heavy | impossible | unknown | unavailable

pub fn Refusal.reason(self) -> Text {
  match self {
    :order_too_heavy => "This stall can't be flipped, since an order is over {most_ounces} oz."
    :impossible => "Flipped, this stall can't be finished, since the left one still wins a tie."
    :unknown => "There's no telling whether this stall can be finished when it's flipped."
    :unavailable => "The flipped stall couldn't be checked. Try again when you're online."
  }
}

// The left one still wins a tie, so the original's par and solution say nothing of the flipped one.
pub fn open_flipped() {
  // A daily stall can have a heavier order than a made one may.
  original = Design.copy_of(game.puzzle.opening) else fail Refusal.order_too_heavy
  title = flipped_title(game.puzzle.title)
  verdict = await my_stalls.find_or_check(title, original.flipped()) else fail Refusal.unavailable
  match verdict {
    // Another tab may have listed it during the check.
    :playable(made) if my_stalls.find(made.design.id()) is some(listed) =>
      game.open(listed.puzzle())
    :playable(made) => game.list_and_open(made, :flip)
    :impossible => fail Refusal.impossible
    :unknown => fail Refusal.unknown
  }
}

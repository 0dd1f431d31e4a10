// Opens the stall that's being played, seen from behind the counter.
import ./design { most_ounces }
import ./game
import ./made { flipped_title }
import ./my_stalls { Refusal }
import ./puzzle { OrderTooHeavy }

const too_heavy = "This stall can't be flipped, since an order is over {most_ounces} oz."

table reason(why: Refusal) -> Str {
  :impossible  => "Flipped, this stall can't be finished, since the left one still wins a tie."
  :unknown     => "There's no telling whether this stall can be finished when it's flipped."
  :unavailable => "The flipped stall couldn't be checked. Try again when you're online."
}

// Gives the reason, if it can't be opened.
pub fn open_flipped() -> Text? {
  original = game.puzzle.as_design() catch OrderTooHeavy(_) { return too_heavy }
  title = flipped_title(game.puzzle.title)

  // The left one still wins a tie, so the original's par and solution say nothing of this one.
  made = await my_stalls.find_or_check(title, original.flipped()) catch Refusal(why) {
    return reason(why)
  }

  // Another tab may have listed it during the check. A link leaves that to
  // `progress.follow_renaming`, which runs when another stall opens. But a stall that reads the
  // same both ways is its own flip, so here there may be no other stall.
  if my_stalls.find(made.design.id()) is some(listed) {
    game.open(listed.puzzle())
  } else {
    game.list_and_open(made, :link_or_flip)
  }

  none
}

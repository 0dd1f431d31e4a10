// Opens the stall in the page's address.
import router
import widgets/dialog
import ./game
import ./link
import ./made { Made }
import ./my_stalls

table Refusal | reason: Str {
  damaged     | "It has been cut short or changed. Ask for it to be sent again."
  impossible  | "Its stall can't be finished."
  unknown     | "There's no telling whether its stall can be finished."
  unavailable | "Its stall couldn't be checked. Open it again when you're online."
}

var refusal: Refusal? = none
live is_opening = link.is_for_a_stall(router.fragment())
pub live is_showing = @is_opening or @refusal is not none

task open_link {
  run while @is_opening
  restart on router.fragment()

  @refusal = none
  made = await stall_in(router.fragment()) catch Refusal(why) {
    @refusal = why
    forget_link()
    return
  }

  game.list_and_open(made, :link)
  forget_link()
}

fn stall_in(fragment: Str) -> Made {
  shared = link.parse(fragment) else fail Refusal.damaged
  verdict = await my_stalls.find_or_check(shared.title, shared.design) else fail Refusal.unavailable
  match verdict {
    :playable(made) => made
    :impossible => fail Refusal.impossible
    :unknown => fail Refusal.unknown
  }
}

// If the link stayed in the address, a reload would open it again.
fn forget_link() { router.replace("/") }

fn dismiss() {
  @refusal = none
  forget_link()
}

pub view Arrival() {
  <dialog.AlertDialog aria-labelledby="arrival" on.close={dismiss()}>
    if @refusal is some(refusal) {
      <h2 id="arrival">"This link can't be used"</h2>
      <p role="alert">{refusal.reason}</p>
      <button autofocus on.click={dismiss()}>"Close"</button>
    } else {
      <h2 id="arrival">"You've been sent a stall"</h2>
      <p class="row"><span class="spinner"></span>"Checking it…"</p>
      <button on.click={dismiss()}>"Cancel"</button>
    }
  </dialog.AlertDialog>
}

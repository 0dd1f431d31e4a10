// Opens the stall in the page's address.
import router
import widgets/dialog
import ./game
import ./link
import ./my_stalls { Refusal }

const damaged = "It has been cut short or changed. Ask for it to be sent again."

table reason(why: Refusal) -> Str {
  :impossible  => "Its stall can't be finished."
  :unknown     => "There's no telling whether its stall can be finished."
  :unavailable => "Its stall couldn't be checked. Open it again when you're online."
}

var refusal: Text? = none
live is_opening = link.is_for_a_stall(router.fragment())
pub live is_showing = @is_opening or @refusal is not none

task open_link {
  run while @is_opening
  restart on router.fragment()

  @refusal = none
  @refusal = await open_stall_in(router.fragment())
  forget_link()
}

// Gives the reason, if it can't be opened.
fn open_stall_in(fragment: Str) -> Text? {
  shared = link.parse(fragment) else return damaged
  made = await my_stalls.find_or_check(shared.title, shared.design) catch Refusal(why) {
    return reason(why)
  }

  // If another tab has listed it during the check, `progress.follow_renaming` gives it that title
  // as it opens. That misses only the stall that's on show already, which a link seldom is for.
  game.list_and_open(made, :link_or_flip)
  none
}

// If the link stayed in the address, a reload would open it again.
fn forget_link() { router.replace("/") }

fn dismiss() {
  @refusal = none
  forget_link()
}

pub view Arrival() {
  <dialog.AlertDialog aria-labelledby="arrival" on.close={dismiss()}>
    if @refusal is some(refusal) {
      <h2 id="arrival">"This link can't be used"</h2>
      <p role="alert">{refusal}</p>
      <button autofocus on.click={dismiss()}>"Close"</button>
    } else {
      <h2 id="arrival">"You've been sent a stall"</h2>
      <p class="row"><span class="spinner"></span>"Checking it…"</p>
      <button on.click={dismiss()}>"Cancel"</button>
    }
  </dialog.AlertDialog>
}

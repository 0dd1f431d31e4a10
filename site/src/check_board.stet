// The maker's chalkboard, which checks the draft and then offers to save, play or share it.
import icons { Icon }
import worker
import ./check { Verdict, check }
import ./design { Design }
import ./game
import ./made { Made, Title }
import ./my_stalls
import ./share { Share }
import ./wording

type Progress = unchecked | checking | unavailable | answered(Verdict)

table save_report(had_room: Bool, is_stored: Bool, has_failed: Bool) -> Str {
  false | _    | _    => wording.list_is_full
  _     | true | _    => "Saved in My stalls."
  _     | _    | true => "This browser couldn't save the stall."
  _     | _    | _    => "Saving…"
}

// Give it a key for each design, so that a change withdraws the answer and stops any check.
pub view CheckBoard(title: Str, design: Design, on.play) {
  var progress = Progress.unchecked
  var is_sharing = false

  // The stall that Save was last pressed for, and whether there was room for it.
  var last_save: (Made, Bool)? = none
  live ready = if @progress is :answered(:playable(made)) and Title.of(title) is some(valid) {
    some(Made { ..made, title: valid })
  } else {
    none
  }

  live news: Str? = if @ready is none and @progress is :answered(:playable(_)) {
    "Shorten the title to save, play or share it."
  } else if @last_save is some((made, had_room)) and made == @ready {
    save_report(had_room, my_stalls.is_stored, my_stalls.has_failed)
  } else {
    none
  }

  task run_check {
    run while @progress == :checking

    asked = copy design
    verdict = await worker.run(() => check("", asked))
    @progress = if verdict is some(it) { :answered(it) } else { :unavailable }
  }

  action save() {
    skip if running

    made = @ready else return
    @last_save = (made, await my_stalls.add(made, :maker))
  }

  fn save_and_play() {
    game.list_and_open(@ready else return, :maker)
    on.play()
  }

  <section class="slate" aria-label="Checking" tabindex="-1">
    <div class="answer">
      if @progress == :checking { <span class="spinner"></span> }
      <p id="answer" role="status">
        match @progress {
          :unchecked => "Check your stall before you save, play or share it."
          :checking => "Checking…"
          :unavailable => "The check couldn't be loaded. Try again when you're online."
          :answered(verdict) => {
            (headline, detail) = wording.verdict(verdict)
            <b>{headline}</b> " " <span id="detail">{@news else detail}</span>
          }
        }
      </p>
      if @progress == :checking {
        <button on.click={@progress = :unchecked}>"Cancel"</button>
      }
    </div>
    <div class="actions icons-above">
      <button on.click={@progress = :checking}><Icon name={icons.scale}/>"Check"</button>
      <button disabled={@ready is none} on.click={save()}><Icon name={icons.save}/>"Save"</button>
      <button disabled={@ready is none} on.click={save_and_play()}>
        <Icon name={icons.play}/>"Save and play"
      </button>
      <button disabled={@ready is none} on.click={@is_sharing = true}>
        <Icon name={icons.share_2}/>"Share"
      </button>
    </div>
  </section>
  if @is_sharing and @ready is some(made) { <Share made={made} on.close={@is_sharing = false}/> }
}

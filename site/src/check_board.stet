// The maker's chalkboard, which checks the draft.
import icons { Icon }
import worker
import ./check { Verdict, check }
import ./design { Design }
import ./wording

type Progress = unchecked | checking | unavailable | answered(Verdict)

// Give it a key for each design, so that a change withdraws the answer and stops any check.
pub view CheckBoard(design: Design) {
  var progress = Progress.unchecked

  task run_check {
    run while @progress == :checking

    asked = copy design
    verdict = await worker.run(() => check("", asked))
    @progress = if verdict is some(it) { :answered(it) } else { :unavailable }
  }

  <section aria-label="Checking" tabindex="-1">
    <div class="answer">
      if @progress == :checking { <span class="spinner"></span> }
      <p id="answer" role="status">
        match @progress {
          :unchecked => "Check your stall before you save, play or share it."
          :checking => "Checking…"
          :unavailable => "The check couldn't be loaded. Try again when you're online."
          :answered(verdict) => {
            (headline, detail) = wording.verdict(verdict)
            <b>{headline}</b> " {detail}"
          }
        }
      </p>
      if @progress == :checking {
        <button on.click={@progress = :unchecked}>"Cancel"</button>
      }
    </div>
    <div class="actions">
      <button on.click={@progress = :checking}><Icon name={icons.scale}/>"Check"</button>
    </div>
  </section>
}

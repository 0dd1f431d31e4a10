// The dialog that gives a made stall's link.
import browser
import icons { Icon }
import widgets/dialog
import ./link { Shared }
import ./made { Made }

pub view Share(made: Made, on.close) {
  var site = window.origin
  var notice = ""
  live address = "{@site}/#{link.write(Shared { title: made.title, design: made.design })}"

  action copy_link() {
    skip if running

    is_copied = await Clipboard.write(@address)
    @notice = if is_copied { "Copied." } else { "Select the link, and copy it by hand." }
  }

  <dialog.Dialog class="share" aria-labelledby="sharing" on.close={on.close()}>
    <h2 id="sharing">"Share “" <bdi>{made.name()}</bdi> "”"</h2>
    <p>"Anyone who opens this link can play your stall."</p>
    <textarea aria-label="Link" readonly value={@address}></textarea>
    <div class="row">
      <button class="primary" autofocus on.click={copy_link()}>
        <Icon name={icons.link}/>"Copy link"
      </button>
      <span role="status">{@notice}</span>
      <button class="end" on.click={on.close()}>"Done"</button>
    </div>
  </dialog.Dialog>
}

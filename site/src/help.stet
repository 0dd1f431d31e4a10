// The dialog that explains the game.
import widgets/dialog
import widgets/shortcuts
import ./diagram { Diagram }
import ./keys
import ./notation { read_pyramid }
import ./puzzle { leeway }

pub view Help(on.close) {
  <dialog.Dialog class="help" aria-label="How to play" on.close={on.close()}>
    <div class="row">
      <h2>"How to play"</h2>
      <button class="end" on.click={on.close()}>"Close"</button>
    </div>
    <p>
      "Only the bottom row is out from behind the glass. Pull a tomato there, and fruit rolls down "
      "to fill the gap, all the way from the top. Its number is its weight, and its dots are its ripeness."
    </p>
    <div class="examples">
      <Example rows="2r / 3g 8o / 4o 5r 1g">"The heavier one takes the gap."</Example>
      <Example rows="2r / 6g 6o / 4o 5r 1g">"The left one wins a tie."</Example>
      <Example rows="2r / 7g 3o / 4v 5r 1g">
        "Landing left or right of a very ripe one ripens it a step."
      </Example>
    </div>
    <p>
      "A customer takes a bag only if its weight is exact, and all of it has the right ripeness. "
      "A tomato that fits always goes in the bag, and any other goes in the sauce."
    </p>
    <p>
      "Par is the fewest pulls possible, and earns three stars. Up to {leeway} more earn two. "
      "On a keyboard, the number keys pull."
    </p>
    <shortcuts.Sheet commands={keys.tools}/>
  </dialog.Dialog>
}

// The arrows come from the game's own rules.
view Example(rows: Str, children: view()) {
  pyramid = read_pyramid(rows) else panic("an example is written wrongly")

  <figure>
    <Diagram class="diagram" pyramid={pyramid} aim={1}/>
    <figcaption>children()</figcaption>
  </figure>
}

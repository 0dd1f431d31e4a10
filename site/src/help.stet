// The dialog that explains the game.
import widgets/dialog
import widgets/shortcuts
import ./collection
import ./diagram { Diagram }
import ./keys
import ./notation { read_pyramid }
import ./puzzle { leeway }

pub view Help(on.close) {
  <dialog.Dialog class="help" aria-label="How to play" on.close={on.close()}>
    <div class="row">
      <h2>"How to play"</h2>
      <button class="end" on.click={on.close()}>"Close"</button>
    </div>
    <p>
      "Only the bottom row is out from behind the glass. Pull a tomato there, and fruit rolls down "
      "to fill the gap, all the way from the top. Its number is its weight, and its dots are its ripeness."
    </p>
    <div class="examples">
      <Example rows="2r / 3g 8o / 4o 5r 1g">"The heavier one takes the gap."</Example>
      <Example rows="2r / 6g 6o / 4o 5r 1g">"The left one wins a tie."</Example>
      <Example rows="2r / 7g 3o / 4v 5r 1g">
        "Landing left or right of a very ripe one ripens it a step."
      </Example>
    </div>
    <p>
      "A customer takes a bag only if its weight is exact, and all of it has the right ripeness. "
      "A tomato that fits always goes in the bag, and any other goes in the sauce."
    </p>
    <p>
      "Par is the fewest pulls possible, and earns three stars. Up to {leeway} more earn two. "
      "On a keyboard, the number keys pull."
    </p>
    <shortcuts.Sheet commands={keys.tools}/>
    <h3>"Play it flipped"</h3>
    <p>
      "When everyone is served, “Play it flipped” gives you the same orders with every row reversed, "
      "and keeps that stall under “My stalls”. The left one still wins a tie, so its par may differ. "
      "If no way to finish it is found, the card says so."
    </p>
    <h3>"Make your own"</h3>
    <p>
      "Under Stalls, choose “Make a stall”. Choose each tomato in the picture, set its weight and "
      "ripeness, and write the orders. Or start from a copy of the stall that you're playing."
    </p>
    <p>
      "Then press Check. If it finds a way but can't rule out a shorter one, it sets a target, "
      "which earns the same stars and might be beaten. A stall for which it finds no way can't be "
      "saved, played or shared."
    </p>
    <p>
      "“My stalls” holds up to {collection.capacity}, and their stars don't count toward the market's. "
      "One that you remove keeps its best score. Share gives a link, which plays your stall in a "
      "friend's browser and adds it to their list."
    </p>
  </dialog.Dialog>
}

// The arrows come from the game's own rules.
view Example(rows: Str, children: view()) {
  pyramid = read_pyramid(rows) else panic("an example is written wrongly")

  <figure>
    <Diagram class="diagram" pyramid={pyramid} aim={1}/>
    <figcaption>children()</figcaption>
  </figure>
}

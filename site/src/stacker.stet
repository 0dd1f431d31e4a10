// The maker's picture of the pyramid, and the controls for the tomato that's chosen in it.
import ./fruit { Fruit, Swatch }
import ./furniture { Counter, Rack }
import ./layout { Piece }
import ./pyramid { tomato_count }
import ./tomato { Kind, Ripeness, Weight }
import ./workshop

// The picture ends at the counter's cloth.
const height = 726.0

var last_chosen = 0

// The chosen tomato's row may have been taken away.
live chosen = if @last_chosen < workshop.design.tomatoes.size { @last_chosen } else { 0 }
live kind = workshop.design.tomatoes[@chosen]

// Both count from 1, and the rows from the peak.
fn row_and_place(index: Int) -> (Int, Int) {
  var row = 1
  while tomato_count(row) <= index { row += 1 }
  (row, index - tomato_count(row - 1) + 1)
}

fn place_name(index: Int) -> Text {
  (row, place) = row_and_place(index)
  "Row {row}, tomato {place}"
}

fn set_weight(weight: Weight) { workshop.apply(:tomato(@chosen, Kind { ..@kind, weight })) }
fn set_ripeness(ripeness: Ripeness) { workshop.apply(:tomato(@chosen, Kind { ..@kind, ripeness })) }

fn move_to(index: Int) {
  if not (0 <= index < workshop.design.tomatoes.size) { return }
  @last_chosen = index
  Window.focus("place-{index}")
}

fn press(key: KeyEvent) {
  if key.ctrl or key.alt or key.meta { return }
  (row, place) = row_and_place(@chosen)
  match key.key {
    "ArrowLeft" => move_to(@chosen - 1)
    "ArrowRight" => move_to(@chosen + 1)
    "ArrowUp" => move_to(@chosen - row + if place < row { 1 } else { 0 })
    "ArrowDown" => move_to(@chosen + row)
    else => if key.key.to_int() is some(digit) and Weight.of(digit) is some(weight) {
      set_weight(weight)
    } else {
      set_ripeness(Ripeness.all.first_where(it => it.letter == key.key.lower_ascii()) else return)
    }
  }

  key.prevent_default()
}

pub view Stacker() {
  live pieces = layout.stacked(workshop.design.opening().pyramid).sorted_by(it => it.tomato.id)

  <div
    class="picture"
    role="group"
    aria-label="The pyramid"
    aria-describedby="stacker-keys"
    on.keydown={press(event)}
  >
    <svg viewBox="0 0 {layout.width} {height}" aria-hidden="true">
      <Rack/>
      <Counter/>
      for piece in @pieces key piece.tomato.id {
        <g
          id="fruit-{piece.tomato.id}"
          transform="translate({piece.at.x} {piece.at.y}) scale({piece.scale()})"
        >
          <Fruit ripeness={piece.tomato.ripeness} weight={piece.tomato.weight} tilt={piece.tilt()}/>
        </g>
      }
    </svg>
    for piece in @pieces key piece.tomato.id { <PlaceButton piece={piece}/> }
  </div>
}

view PlaceButton(piece: Piece) {
  tomato = piece.tomato

  <button
    id="place-{tomato.id}"
    class="plain over-fruit place"
    aria-label="{place_name(tomato.id)}: {tomato.weight} oz {tomato.ripeness.label}"
    aria-pressed={tomato.id == @chosen}
    tabindex={if tomato.id == @chosen { 0 } else { -1 }}
    style.left="{piece.at.x / layout.width * 100.0}%"
    style.top="{piece.at.y / height * 100.0}%"
    style.width="{piece.diameter / layout.width * 100.0}%"
    on.focus={@last_chosen = tomato.id}
    on.click={move_to(tomato.id)}
  ></button>
}

pub view TomatoControls() {
  <fieldset>
    <legend>{place_name(@chosen)}</legend>
    <div class="choices" role="group" aria-label="Weight">
      for weight in 1..=9 {
        <button
          aria-label="{weight} oz"
          aria-pressed={weight == @kind.weight}
          on.click={set_weight(weight)}
        >
          "{weight}"
        </button>
      }
    </div>
    <div class="choices" role="group" aria-label="Ripeness">
      for ripeness in Ripeness.all {
        <button
          class="ripeness"
          aria-pressed={ripeness == @kind.ripeness}
          on.click={set_ripeness(ripeness)}
        >
          <Swatch ripeness={ripeness}/>{ripeness.label}
        </button>
      }
    </div>
    <small id="stacker-keys">
      "In the picture, the arrow keys choose a tomato, 1 to 9 set its weight, and G, O, R and V its ripeness."
    </small>
  </fieldset>
}

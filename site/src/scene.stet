// The picture of the stall, with a button over each tomato that's within reach.
import widgets/toasts
import ./customer { Customer }
import ./fruit { Fruit, Shading }
import ./furniture { Counter, Glass, Rack }
import ./game
import ./layout { Piece }
import ./preview { Preview }
import ./pull_button { PullButton }
import ./shelf { Cat, PaperBag, Pot, Scale }
import ./wording

const notice_time = 4s

// Knocking again while the notice shows doesn't pile up another.
action knock_on_glass() {
  skip if running

  toasts.show("That's behind the glass. Pull from the bottom row.", duration: notice_time)
  await sleep(notice_time)
}

pub view Scene() {
  live pyramid = game.stall.pyramid
  live rail = (layout.center(@pyramid, 0, 0).y + layout.center(@pyramid, 1, 0).y) / 2.0

  <div class="scene" id="scene" tabindex="-1">
    <svg viewBox="0 0 {layout.width} {layout.height}" aria-hidden="true">
      <defs><Shading/></defs>
      <Rack/>
      <Counter/>
      for column in 0..@pyramid.width() { <NumberTag column={column}/> }
      <Cat/>
      for piece in layout.pieces(game.stall) key piece.tomato.id {
        <g class="goods" class.sold={piece.is_sold}><RollingFruit piece={piece}/></g>
      }
      <Pot count={game.stall.sauce.size}/>
      <Bags/>
      <Scale stall={game.stall}/>
      <g role="presentation" on.click={knock_on_glass()}><Glass bottom={@rail}/></g>
      <g class="marks" key={game.stall.pulls.size}>
        if game.aim is some(column) and game.stall.can_pull(column) {
          <Preview pyramid={@pyramid} column={column}/>
        }
      </g>
    </svg>
    <ol class="sr-only" aria-label="The pyramid's rows, from the bottom up">
      for i, row in @pyramid.rows key i { <li>{wording.row(row)}</li> }
    </ol>
    for column in 0..@pyramid.width() { <PullButton column={column}/> }
  </div>
}

view NumberTag(column: Int) {
  x = layout.center(game.stall.pyramid, 0, column).x

  <g class="tag" transform="translate({x} {layout.counter_top})">
    <rect x="-17" y="6" width="34" height="31" rx="6"/>
    <text y="30">"{column + 1}"</text>
  </g>
}

view Bags() {
  served = game.stall.sold.size

  // Each bag is drawn behind the one before, and so appears when that one leaves.
  for position in reverse 0..game.stall.orders.size {
    <g class="goods" class.sold={position < served} class.folded={position > served}>
      <PaperBag name={Customer.in_line(game.puzzle, position).called}/>
    </g>
  }
}

view RollingFruit(piece: Piece) {
  tomato = piece.tomato

  <g
    id="tomato-{tomato.id}"
    class="piece"
    style.translate="{piece.at.x}px {piece.at.y}px"
    style.scale={piece.scale()}
    style.--wait="{piece.beat * 90}ms"
  >
    <Fruit ripeness={tomato.ripeness} weight={tomato.weight} tilt={piece.tilt()}/>
    if game.just_ripened.has(tomato.id) { <circle class="sparkle" key={tomato.ripeness} r="52"/> }
  </g>
}

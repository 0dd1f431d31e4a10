import ./fruit { Fruit }
import ./layout
import ./preview { Preview }
import ./pyramid { Pyramid }

// A small, still picture of a pyramid, which can show what pulling the column `aim` would do.
pub view Diagram(pyramid: Pyramid, aim: Int? = none, ...svg) {
  <svg viewBox="50 70 700 630" aria-hidden="true" ...>
    for piece in layout.stacked(pyramid) key piece.tomato.id {
      <g transform="translate({piece.at.x} {piece.at.y}) scale({piece.diameter / 100.0})">
        <Fruit
          ripeness={piece.tomato.ripeness}
          weight={if aim is none { none } else { piece.tomato.weight }}
        />
      </g>
    }
    if aim is some(column) { <Preview pyramid={pyramid} column={column}/> }
  </svg>
}

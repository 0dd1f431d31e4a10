// The marks that show an avalanche before it's set off.
import ./forecast { Roll }
import ./fruit { Fruit }
import ./layout { Point }
import ./pyramid { Pyramid }

pub view Preview(pyramid: Pyramid, column: Int) {
  live rolls = forecast.rolls(pyramid, column)

  <Mark pyramid={pyramid} at={layout.center(pyramid, 0, column)}>
    <circle class="aimed" r="51"/>
  </Mark>
  for roll in @rolls {
    <Mark pyramid={pyramid} at={layout.center(pyramid, roll.row, roll.from)}>
      <Rolling roll={roll}/>
    </Mark>
  }
}

view Rolling(roll: Roll) {
  <circle class="rolling" class.glowing={roll.ripens} r="50"/>
  <path class="arrow" class.leftward={roll.to == roll.from} d="M-6 41H6V53H16L0 72-16 53H-6Z"/>
  if roll.ripens {
    <g class="ripens" transform="translate(-33 -8) scale(0.33)">
      <circle r="62" fill="#ffe14d"/>
      <Fruit ripeness={roll.landed.ripeness}/>
    </g>
  }
}

// Draws its children over a tomato, in the units of that tomato's own drawing.
view Mark(pyramid: Pyramid, at: Point, children: view()) {
  <g transform="translate({at.x} {at.y}) scale({layout.pitch(pyramid) / 100.0})">children()</g>
}

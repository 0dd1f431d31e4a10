.aimed, .rolling { fill: none; stroke: #fff; stroke-width: 4 }

.aimed {
  stroke-width: 7;
  filter: drop-shadow(0 0 4px rgb(59 36 23 / 0.7));
}

.glowing { stroke: #ffe14d; stroke-width: 7 }

.arrow {
  rotate: -30deg;
  fill: #fff;
  stroke: var(--ink);
  stroke-width: 2.5;
  stroke-linejoin: round;
}

.leftward { rotate: 30deg }

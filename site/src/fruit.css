.is-green { --skin: #97c444; --mark: #21380c }
.is-orange { --skin: #fba92c; --mark: #4d2500 }
.is-red { --skin: #e5331f; --mark: #fff }
.is-very_ripe { --skin: #7a0f3a; --mark: #ffe3ec }

/* A tomato changes color only once it has landed. */
.skin {
  fill: var(--skin);
  stroke: rgb(50 10 0 / 0.45);
  stroke-width: 1.5;
  transition: fill 500ms calc(var(--wait, 0ms) + 300ms);
}

text, .dot {
  fill: var(--mark);
  transition: fill 500ms calc(var(--wait, 0ms) + 300ms);
}

text {
  font: 800 42px var(--font-sans);
  text-anchor: middle;
}

.crown { transition: rotate 420ms ease-out var(--wait, 0ms) }
.gleam, .crease, .stem { fill: none; stroke-linecap: round }
.gleam { stroke: rgb(255 255 255 / 0.6); stroke-width: 5 }
.crease { stroke: rgb(50 10 0 / 0.09); stroke-width: 2.5 }
.stem { stroke: #24521f; stroke-width: 4.5 }
.leaves { fill: #3f8a33; stroke: #24521f; stroke-width: 1.2; stroke-linejoin: round }
.swatch { flex: none; width: 1.7em; height: 1.7em }

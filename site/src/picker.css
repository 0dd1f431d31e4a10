.picker { width: 44rem }
h2 { margin: 0 }
.thumbnail { width: 5rem }

.tiles {
  display: grid;
  grid-template-columns: repeat(auto-fill, minmax(8rem, 1fr));
  gap: 0.6rem;
}

.tile {
  display: grid;
  justify-content: center;
  justify-items: center;
  gap: 0.25rem;
  padding: 0.7rem 0.3rem;
  border: 2px solid #ecdbb8;
  border-radius: var(--radius);
  background: #fff;
  font-size: 1.1rem;
}

.tile span { font-size: 0.85rem; font-weight: 600 }
.tile:hover { border-color: var(--tomato) }
.tile[aria-current] { border-color: var(--gold); background: #fff3cf }

#daily, #make {
  display: flex;
  gap: 0.7rem;
  width: 100%;
  background: linear-gradient(100deg, #d3ecf2, #fff3cf);
}

#make { background: linear-gradient(100deg, #e6f1d8, #fff3cf) }
#daily span, #make span { font: 700 1.1rem var(--font-heading) }

.mine { display: grid; gap: 0.6rem; outline: none }
.mine p { margin: 0 }
h3 { margin: 0; font: 700 1.2rem var(--font-heading) }
article { display: grid; grid-template: 1fr / minmax(0, 1fr) }
.name { overflow: clip; overflow-wrap: anywhere; text-align: center }
.options { display: flex; justify-content: center }

/* Fifty tall pyramids are slow to lay out, and most are off the screen. */
.mine .thumbnail { height: 4.5rem; content-visibility: auto }

.scene {
  position: relative;
  outline: none;
  user-select: none;
  -webkit-user-select: none;
}

svg {
  display: block;
  width: 100%;
  overflow: visible;
}

.tag rect { fill: var(--cream); stroke: #5e3517; stroke-width: 2 }
.tag text { fill: var(--soft-ink); font: 600 22px var(--font-sans); text-anchor: middle }

.piece {
  animation: appear 250ms var(--wait) backwards;
  transition:
    translate 380ms cubic-bezier(0.5, 0, 0.55, 1.25) var(--wait),
    scale 380ms;
}

/* A full bag waits for its last tomato to land, and then leaves for the customer. */
.goods { transition: translate 300ms, opacity 300ms }

.sold {
  opacity: 0;
  translate: 280px -220px;
  transition: translate 450ms ease-in 600ms, opacity 250ms 800ms;
}

.folded { opacity: 0 }

/* Marks wait for the last avalanche to settle. */
.marks { animation: appear 200ms 650ms backwards }

.sparkle {
  fill: none;
  stroke: #fff3a8;
  stroke-width: 14;
  stroke-dasharray: 5 22;
  opacity: 0;
  animation: sparkle 700ms ease-out calc(var(--wait) + 300ms);
}

@keyframes appear { from { opacity: 0 } }
@keyframes sparkle { from { opacity: 1; scale: 0.7 } 50% { opacity: 1 } to { scale: 1.3 } }

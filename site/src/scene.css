.scene {
  position: relative;
  user-select: none;
  -webkit-user-select: none;
}

svg {
  display: block;
  width: 100%;
  overflow: visible;
}

.piece {
  transition:
    translate 380ms cubic-bezier(0.5, 0, 0.55, 1.25) var(--wait),
    scale 380ms;
}

/* A full bag waits for its last tomato to land, and then leaves for the customer. */
.goods { transition: translate 300ms, opacity 300ms }

.sold {
  opacity: 0;
  translate: 280px -220px;
  transition: translate 450ms ease-in 600ms, opacity 250ms 800ms;
}

.folded { opacity: 0 }

.pull {
  position: absolute;
  min-height: 0;
  aspect-ratio: 1;
  translate: -50% -50%;
  border-radius: 50%;
  background: none;
  touch-action: manipulation;
  -webkit-tap-highlight-color: transparent;
}

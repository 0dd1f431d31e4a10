.scene {
  position: relative;
  user-select: none;
  -webkit-user-select: none;
}

svg {
  display: block;
  width: 100%;
  overflow: visible;
}

.piece {
  transition:
    translate 380ms cubic-bezier(0.5, 0, 0.55, 1.25) var(--wait),
    scale 380ms;
}

.pull {
  position: absolute;
  min-height: 0;
  aspect-ratio: 1;
  translate: -50% -50%;
  border-radius: 50%;
  background: none;
  touch-action: manipulation;
  -webkit-tap-highlight-color: transparent;
}

button {
  position: absolute;
  min-height: 0;
  aspect-ratio: 1;
  translate: -50% -50%;
  border-radius: 50%;
  background: none;
  touch-action: manipulation;
  -webkit-tap-highlight-color: transparent;
}

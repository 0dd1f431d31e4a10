.market {
  position: relative;
  isolation: isolate;
  display: grid;
  grid-template: auto 1fr / minmax(0, 1fr);
  min-height: 100dvh;
  overflow: clip;
  background: linear-gradient(#a9d8e6, #fdf0d2 65%);
}

/* The header is the stall's awning, and its ::after is the scalloped edge. */
header {
  position: relative;
  display: flex;
  align-items: center;
  justify-content: space-between;
  gap: 0.5rem;
  padding: 0.6rem 1.25rem 0.3rem;
  background: linear-gradient(90deg, var(--tomato) 50%, var(--cream) 0) 0 0 / 96px;
  filter: drop-shadow(0 5px 3px rgb(59 36 23 / 0.25));
}

header::after {
  content: "";
  position: absolute;
  inset: calc(100% - 1px) 0 auto;
  height: 20px;
  background: inherit;
  mask: radial-gradient(24px 19px at 50% 0, #000 97%, transparent) 0 0 / 48px;
}

h1 {
  margin: 0;
  padding: 0.35rem 1.1rem;
  border-radius: 10px;
  outline: 1.5px solid rgb(255 248 232 / 0.55);
  outline-offset: -5px;
  color: var(--cream);
  background: #24502f;
  font-size: clamp(0.95rem, 3.6vw, 1.5rem);
  line-height: 1.4;
  white-space: nowrap;
}

nav { display: flex; gap: 0.4rem }

nav button {
  outline-color: var(--ink);
  border: 2px solid var(--cream);
  color: var(--cream);
  background: #24502f;
}

nav button:hover { background: var(--leaf) }

/* This is the wide layout, and layouts.css has the others. The stall is as large as the window's
   height allows, and 0.87 times as wide as it's tall. */
main {
  --side: minmax(15rem, 20rem);
  --stage: clamp(22rem, (100dvh - 8.8rem) * 0.87, 100vw - 36rem);
  display: grid;
  grid-template: "board stage line" / var(--side) var(--stage) var(--side);
  justify-content: center;
  align-items: center;
  gap: 1.25rem;
  padding: 1.25rem 1.25rem 0.25rem;
}

.stage {
  grid-area: stage;
  position: relative;
  align-self: end;
}

/* There's always room for two lines, so that the stall stays still as the words change. */
.caption {
  display: grid;
  place-items: center;
  min-height: 3.4rem;
}

.line { grid-area: line }
.board { grid-area: board }

.town {
  position: absolute;
  bottom: 0;
  z-index: -1;
  width: 100%;
  height: max(60dvh, 21vw);
}

/* The awning fits its own words, in any layout. First the buttons keep only their icons. */
@media (width < 44rem) {
  header { padding-inline: 0.5rem }
  nav button { gap: 0; padding-inline: 0.65rem }
  nav span { font-size: 0 }
}

/* On the narrowest phones, the name takes two lines to leave room for the buttons. A mouse's
   scrollbar takes some of a window's width too. */
@media (width < 22.5rem), (pointer: fine) and (width < 24rem) {
  h1 { line-height: 1.05; text-align: center; white-space: normal }
}

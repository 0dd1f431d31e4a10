.chalkboard {
  gap: 0.9rem;
  padding: 1.1rem;
  border-width: 9px;
  box-shadow: var(--slate-frame), 0 10px 24px rgb(59 36 23 / 0.35);
}

h2, p, dl, dd, ol { margin: 0 }
h2 { font: 700 1.5rem/1.2 var(--font-heading); overflow-wrap: anywhere }
p { font-size: 0.95rem }
dt, small { color: inherit; font-size: 0.78rem }

dl {
  display: grid;
  grid-auto-flow: column;
  grid-template-columns: none;
  grid-auto-columns: 1fr;
  padding: 0.6rem 0;
  border-block: 2px dashed var(--faint-chalk);
  text-align: center;
}

dt { letter-spacing: 0.1em; text-transform: uppercase }
dd { font: 700 2.1rem/1.1 var(--font-heading); font-variant-numeric: lining-nums }
#pulls { color: var(--gold) }

.tools {
  display: grid;
  grid-auto-flow: column;
  grid-auto-columns: 1fr;
  gap: 0.4rem;
}

button { padding-inline: 0.2rem }

ol {
  display: grid;
  grid-template-columns: repeat(4, 1fr);
  padding: 0;
}

li {
  position: relative;
  display: grid;
  justify-items: center;
  margin: 0;
  white-space: nowrap;
}

li + li::before {
  content: "›" / "";
  position: absolute;
  left: -0.15em;
}

/* On a narrow screen, the score and the buttons come first, to be in sight with the pyramid. */
@media (width < 60rem), (pointer: coarse) and (height < 32rem) {
  .chalkboard { display: flex; flex-wrap: wrap; gap: 0.5rem; padding: 0.6rem; border-width: 6px }
  hgroup, p, ol { flex-basis: 100% }
  hgroup { display: flex; flex-flow: row-reverse wrap; align-items: baseline; justify-content: space-between }
  hgroup h2 { margin-right: auto; font-size: 1.15rem }

  /* If these two don't fit side by side, the buttons go below. */
  dl { order: -1; flex: 2; gap: 0 0.25rem; padding: 0; border: 0 }
  .tools { order: -1; flex: 3 }
  dt { font-size: 0.68rem; letter-spacing: 0 }
  .has-target dt { text-transform: none }
  dd { font-size: min(1.6rem, 6.8vw) }
  p, button { font-size: 0.85rem }

  /* Beside the stall on a small phone, three scores would run together. */
  @media (orientation: landscape) and (height < 32rem) and (width >= 32rem) {
    dd { font-size: min(1.6rem, 3.2vw) }

    @media (width < 35.5rem) {
      .chalkboard { column-gap: 0.25rem; padding-inline: 0.25rem }
      .tools { gap: 0.2rem }
      button { font-size: 0.75rem }
    }
  }
}

/* It hangs from the top, so that the pyramid stays still as the orders and the answer change. */
.maker {
  width: 60rem;
  max-height: 94dvh;
  margin-top: 3dvh;
  padding: clamp(0.75rem, 3vmin, 1.5rem);
}

h2 { margin: 0 }

.bench {
  display: grid;
  grid-template-columns: minmax(0, 1fr);
  align-items: start;
  gap: 0.9rem 1.5rem;
}

.naming { display: flex; flex-wrap: wrap; align-items: end; gap: 0.5rem }
.naming label { flex: 99 1 10rem; min-width: 0 }
.naming button { flex: auto }
.refusal { flex-basis: 100%; font-weight: 700; text-wrap: balance }
.rack { display: grid; gap: 0.4rem }
.rows { align-items: center }
.rows b { font-size: 0.9rem }

.bench :global(fieldset) { display: grid; gap: 0.35rem; min-width: 0; margin: 0; padding: 0; border: 0; outline: none }
.bench :global(legend), label { font-weight: 700 }
.bench :global(.choices) { display: grid; grid-auto-flow: column; grid-auto-columns: minmax(0, 1fr); gap: 0.2rem }

.bench :global(.choices button) {
  min-width: 0;
  padding-inline: 0;
  border: 2px solid #ecdbb8;
  color: inherit;
  background: #fff;
  font-weight: 700;
  touch-action: manipulation;
}

.bench :global(.choices button:hover) { border-color: var(--tomato) }
.bench :global(.choices button[aria-pressed="true"]) { border-color: #8a6420; background: var(--gold) }

.request { display: flex; align-items: center; gap: 0.4rem }
.request select { flex: 4; min-width: 0 }
.request select + select { flex: 5 }
.add { border: 2px dashed #dcc59a; background: none }

/* With room beside it, the pyramid stays in view while the rest scrolls. */
@media (width >= 44rem), (orientation: landscape) and (width >= 34rem) {
  .bench { grid-template: repeat(3, auto) 1fr / minmax(0, min(50%, 100dvh - 7rem)) minmax(0, 1fr) }
  .rack { position: sticky; top: 0; grid-area: 1 / 1 / -1 }

  /* A pyramid that fitted so short a window would be too small to press, so it scrolls too. */
  @media (height < 18rem) {
    .bench { grid-template-columns: 14rem minmax(0, 1fr) }
    .rack { position: static }
  }
}

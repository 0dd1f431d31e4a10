/* The page's layouts. Each is a change to the one that it's listed under.

   Wide                  The chalkboard, the stall and the line stand side by side.
     Narrow              They're stacked, as on an upright phone, and the page scrolls down.
       Short             The awning is slim.
         Sideways        The stall is on the left, and all the rest is in view beside it.
           Cramped       The gaps and the buttons shrink.

   Wide is in each view's own sheet. Those come after this one, so each selector here names an
   ancestor too, to outrank theirs. The awning's words (app.css), the maker (maker.css) and the
   result card (result.css) fit themselves, whatever the layout.

   If Short's height changes, so must the one in Narrow's query, and the card's. And app.tests tries
   sizes on each side of the limits. */

/* Narrow. The largest phones are wider than 60rem when they're held sideways. */
@media (width < 60rem), (pointer: coarse) and (height < 32rem) {
  .market main {
    grid-template: "line" "stage" "board" / minmax(0, 38rem);
    align-content: start;
    gap: 0.2rem;
    padding: 1.6rem 0.5rem 1rem;
  }

  .stage .scene { max-width: max(19rem, (100dvh - 26rem) * 0.87); margin-inline: auto }
  .caption p { font-size: 0.88rem }

  /* The customers stand side by side above the stall. */
  .line ol { grid-auto-flow: column; grid-auto-columns: minmax(0, 9rem); justify-content: center; gap: 0.4rem }
  .line li, .line li[aria-current] { --face: 3rem; grid-template: auto 1fr / minmax(0, 1fr); align-items: stretch; gap: 0 }
  .line .portrait { z-index: 1; max-width: 100%; justify-self: center; margin-bottom: -0.5rem; border-width: 2px }
  .line .bubble { padding: 0.5rem 0.15rem 0.3rem; border-radius: 12px; text-align: center }
  .line .bubble::before, .line :is(.dish, .to-go, .receipt) { display: none }
  .line .who { font-size: 0.75rem }
  .line li .order { flex-wrap: wrap; justify-content: center; gap: 0 0.15rem; font-size: 0.8rem }
  .line .ripeness { flex-basis: 100% }
  .line .served .order { text-decoration: line-through }

  /* The score and the buttons come first, to be in sight with the pyramid. */
  .board .chalkboard { display: flex; flex-wrap: wrap; gap: 0.5rem; padding: 0.6rem; border-width: 6px }
  .board :is(hgroup, p, ol) { flex-basis: 100% }
  .board hgroup { display: flex; flex-flow: row-reverse wrap; align-items: baseline; justify-content: space-between }
  .board h2 { margin-right: auto; font-size: 1.15rem }

  /* If these two don't fit side by side, the buttons go below. */
  .board dl { order: -1; flex: 2; gap: 0 0.25rem; padding: 0; border: 0 }
  .board .tools { order: -1; flex: 3 }
  .board dt { font-size: 0.68rem; letter-spacing: 0 }
  .board .has-target dt { text-transform: none }
  .board dd { font-size: min(1.6rem, 6.8vw) }
  .board :is(p, button) { font-size: 0.85rem }

  /* Short, as a phone is when it's held sideways. */
  @media (orientation: landscape) and (height < 32rem) {
    .market > header { padding-block: 0.2rem 0 }
    .market > header::after { height: 10px; mask-image: radial-gradient(24px 9px at 50% 0, #000 97%, transparent) }
    .market h1 { font-size: 0.95rem }
    .market main { padding-top: 0.9rem }

    /* Sideways. A narrower window has no room for the chalkboard beside the stall. */
    @media (width >= 32rem) {
      /* Any narrower and the weights are hard to read, so it's the shelf that goes off the screen. */
      .market main {
        --stage: max(16rem, min((100dvh - 4.1rem) * 0.87, 45vw));
        grid-template: "scene line" "scene caption" "scene board" 1fr / var(--stage) minmax(0, 38rem);
        align-items: start;
        gap: 0.2rem 0.5rem;
        padding-bottom: 0.25rem;
      }

      .market .stage { display: contents }
      .stage .scene { grid-area: scene; max-width: none; margin-inline: 0 }
      .stage .caption { grid-area: caption }

      /* With five in line on a small phone, "very ripe" would take two lines. */
      .line ol:has(li:nth-child(5)) .ripeness { font-size: min(0.8rem, 2vw) }

      /* On a small phone, three scores would run together. */
      .board dd { font-size: min(1.6rem, 3.2vw) }

      /* Cramped. Sideways was made for a phone that's 568 pixels wide, which is 35.5rem. On one of
         533, five orders need all the width they can get, and the buttons would drop below the scores. */
      @media (width < 35.5rem) {
        .line ol { gap: 0.15rem }
        .board .chalkboard { column-gap: 0.25rem; padding-inline: 0.25rem }
        .board .tools { gap: 0.2rem }
        .board button { font-size: 0.75rem }
      }
    }
  }
}

/* In Sideways on a small phone, a third line of caption would push the buttons down. This stands
   apart since it has no limit on the height, and so also covers a nearly square window in Narrow. */
@media (orientation: landscape) and (32rem <= width < 38rem) {
  .caption p { padding-inline: 0.5rem }
}

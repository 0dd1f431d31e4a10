.picture { position: relative; user-select: none; -webkit-user-select: none }
svg { display: block; width: 100% }

/* Nothing is rolling here, so a color needn't wait for its tomato to land. */
svg :global(*) { transition: none !important }

.place { min-width: 0; outline-offset: 6px }
.place:hover { box-shadow: 0 0 0 3px #fff }
.place[aria-pressed="true"] { z-index: 1; box-shadow: 0 0 0 2px #fff, 0 0 0 5px #1f78d1, 0 0 16px 5px #7cc0ff }
.ripeness { flex-direction: column; gap: 0; height: auto; padding-block: 0.3rem; font-size: 0.78rem }

@media (pointer: coarse) {
  small { display: none }
}

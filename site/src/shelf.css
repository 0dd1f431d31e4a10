text {
  fill: var(--cream);
  font: 700 28px var(--font-sans);
  text-anchor: middle;
}

#scale { fill: #c9f5a0 }

.name {
  fill: var(--ink);
  font: italic 700 27px var(--font-heading);
}

.steam {
  fill: none;
  stroke: rgb(255 255 255 / 0.4);
  stroke-width: 6;
  stroke-linecap: round;
  animation: puff 900ms 300ms backwards;
}

/* The cat settles after a minute, so that an idle page stops repainting. */
.breathing { animation: breathe 2s ease-in-out 30 alternate }

@keyframes puff { from { opacity: 0; translate: 0 24px } }
@keyframes breathe { to { scale: 1 1.07 } }

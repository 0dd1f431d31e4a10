section { gap: 0.5rem; padding: 0.6rem }

/* There's room for three lines, so that the buttons stay still as the answer changes. */
.answer { display: flex; align-items: center; gap: 0.5rem; min-height: 4.3rem }
p { flex: 1; margin: 0; font-size: 0.9rem }
b { display: block; color: var(--gold); font: 700 1.25rem/1.2 var(--font-heading) }

.actions { display: flex; gap: 0.3rem }
.actions button { flex: auto; padding-inline: 0.15rem; font-size: 0.82rem }

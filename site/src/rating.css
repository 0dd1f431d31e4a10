span { display: inline-flex; gap: 0.08em }
span :global(svg) { width: 1em; height: 1em; color: #b9a58a; stroke-width: 1.3 }
.earned :global(svg) { color: #a96c0a; fill: var(--gold) }

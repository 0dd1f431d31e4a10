.chalkboard {
  gap: 0.9rem;
  padding: 1.1rem;
  border-width: 9px;
  box-shadow: var(--slate-frame), 0 10px 24px rgb(59 36 23 / 0.35);
}

h2, p, dl, dd, ol { margin: 0 }
h2 { font: 700 1.5rem/1.2 var(--font-heading); overflow-wrap: anywhere }
p { font-size: 0.95rem }
dt, small { color: inherit; font-size: 0.78rem }

dl {
  display: grid;
  grid-auto-flow: column;
  grid-template-columns: none;
  grid-auto-columns: 1fr;
  padding: 0.6rem 0;
  border-block: 2px dashed var(--faint-chalk);
  text-align: center;
}

dt { letter-spacing: 0.1em; text-transform: uppercase }
dd { font: 700 2.1rem/1.1 var(--font-heading); font-variant-numeric: lining-nums }
#pulls { color: var(--gold) }

.tools {
  display: grid;
  grid-auto-flow: column;
  grid-auto-columns: 1fr;
  gap: 0.4rem;
}

button { padding-inline: 0.2rem }

ol {
  display: grid;
  grid-template-columns: repeat(4, 1fr);
  padding: 0;
}

li {
  position: relative;
  display: grid;
  justify-items: center;
  margin: 0;
  white-space: nowrap;
}

li + li::before {
  content: "›" / "";
  position: absolute;
  left: -0.15em;
}

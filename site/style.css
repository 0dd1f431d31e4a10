@import "stet/look";

@palette { color: #c8321f; gray: warm }

:root {
  --font-heading: "Iowan Old Style", "Palatino Linotype", Georgia, "DejaVu Serif", serif;
  --font-size: 1rem;
  --radius: 12px;
  --ink: #3b2417;
  --soft-ink: #755a45;
  --cream: #fff8e8;
  --tomato: #c8321f;
  --leaf: #2f6b3a;
  --gold: #ffc93c;
}

body {
  color: var(--ink);
  background: #f6e3bf;
}

dialog {
  max-width: calc(100vw - 1.5rem);
  color: var(--ink);
  background: var(--cream);
}

dialog h2 { font: 700 1.4rem/1.2 var(--font-heading) }
dialog.confirm { overflow-wrap: anywhere }

@media (prefers-reduced-motion: reduce) {
  * { animation: none !important; transition: none !important }
}

@import "stet/look";
@import "./layouts.css";

@palette { color: #c8321f; gray: warm }

:root {
  --font-heading: "Iowan Old Style", "Palatino Linotype", Georgia, "DejaVu Serif", serif;
  --font-size: 1rem;
  --radius: 12px;
  --ink: #3b2417;
  --soft-ink: #755a45;
  --cream: #fff8e8;
  --tomato: #c8321f;
  --leaf: #2f6b3a;
  --gold: #ffc93c;
}

body {
  color: var(--ink);
  background: #f6e3bf;
}

dialog {
  max-width: calc(100vw - 1.5rem);
  color: var(--ink);
  background: var(--cream);
}

dialog h2 { font: 700 1.4rem/1.2 var(--font-heading) }
dialog.confirm { overflow-wrap: anywhere }

/* The slate of the chalkboard, and of the maker's board. */
.slate {
  --faint-chalk: rgb(246 242 228 / 0.35);
  --slate-frame: 0 0 0 2px #5e3517, inset 0 0 14px rgb(0 0 0 / 0.5);
  display: grid;
  border: 6px solid #a96c36;
  border-radius: 14px;
  outline: none;
  color: #f6f2e4;
  background: radial-gradient(at 25% 15%, #3b5045, #24332c 70%);
  box-shadow: var(--slate-frame);
}

.slate button {
  border: 1.5px solid var(--faint-chalk);
  outline-color: var(--gold);
  color: inherit;
  background: rgb(255 255 255 / 0.06);
}

.slate button:enabled:hover { background: rgb(255 255 255 / 0.18) }
.icons-above button { flex-direction: column; gap: 0.15rem; height: auto; padding-block: 0.45rem }

/* A clear, round button, centered on a tomato in a picture. */
.over-fruit {
  position: absolute;
  min-height: 0;
  aspect-ratio: 1;
  translate: -50% -50%;
  border-radius: 50%;
  background: none;
  touch-action: manipulation;
  -webkit-tap-highlight-color: transparent;
}

@media (prefers-reduced-motion: reduce) {
  * { animation: none !important; transition: none !important }
}

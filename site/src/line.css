ol {
  display: grid;
  gap: 0.7rem;
  margin: 0;
  padding: 0;
  list-style: none;
}

li {
  --face: 3.75rem;
  display: grid;
  grid-template-columns: 5.25rem 1fr;
  align-items: center;
  gap: 0.8rem;
}

li[aria-current] { --face: 5.25rem }
p { margin: 0 }

.portrait {
  justify-self: end;
  width: var(--face);
  border: 3px solid var(--cream);
  border-radius: 50%;
  background: #b5d6cf;
  box-shadow: 0 3px 8px rgb(59 36 23 / 0.25);
  transition: width 300ms;
}

.bubble {
  position: relative;
  padding: 0.55rem 0.9rem;
  border-radius: 16px;
  background: var(--cream);
  box-shadow: 0 3px 10px rgb(59 36 23 / 0.2);
}

.bubble::before {
  content: "";
  position: absolute;
  inset: calc(50% - 9px) calc(100% - 1px) auto auto;
  width: 11px;
  height: 18px;
  background: inherit;
  clip-path: polygon(0 50%, 100% 0, 100% 100%);
}

.order, .receipt, .to-go {
  display: flex;
  align-items: center;
  gap: 0.45rem;
}

.who, .receipt, .to-go { color: var(--soft-ink); font-size: 0.85rem }
.order { font-size: 1.05rem; line-height: 1.2 }
.order b, .to-go { white-space: nowrap }
.to-go { margin-top: 0.3rem }
.receipt { color: var(--leaf) }
progress { flex: 1; width: 0; min-width: 0 }

[aria-current] .portrait { border-color: var(--gold) }
[aria-current] .order { font-size: 1.25rem }
[aria-current] .bubble::before { background: var(--gold) }

[aria-current] .bubble {
  background: #fff;
  box-shadow: 0 0 0 3px var(--gold), 0 8px 20px rgb(59 36 23 / 0.3);
}

.served .bubble { background: #e6f1d8 }
.served .portrait { animation: hop 500ms 850ms }

@keyframes hop { 40% { translate: 0 -12px; rotate: -6deg } }

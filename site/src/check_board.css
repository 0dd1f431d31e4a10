section {
  display: grid;
  gap: 0.5rem;
  padding: 0.6rem;
  border: 6px solid #a96c36;
  border-radius: 14px;
  outline: none;
  color: #f6f2e4;
  background: radial-gradient(at 25% 15%, #3b5045, #24332c 70%);
  box-shadow: 0 0 0 2px #5e3517, inset 0 0 14px rgb(0 0 0 / 0.5);
}

/* There's room for three lines, so that the buttons stay still as the answer changes. */
.answer { display: flex; align-items: center; gap: 0.5rem; min-height: 4.3rem }
p { flex: 1; margin: 0; font-size: 0.9rem }
b { display: block; color: var(--gold); font: 700 1.25rem/1.2 var(--font-heading) }

button {
  border: 1.5px solid rgb(246 242 228 / 0.35);
  outline-color: var(--gold);
  color: inherit;
  background: rgb(255 255 255 / 0.06);
}

button:enabled:hover { background: rgb(255 255 255 / 0.18) }
.actions { display: flex; gap: 0.3rem }

.actions button {
  flex: auto;
  flex-direction: column;
  gap: 0.15rem;
  height: auto;
  padding: 0.45rem 0.15rem;
  font-size: 0.82rem;
}

.help { width: 40rem }
h2, figure { margin: 0 }
h3 { font: 700 1.2rem var(--font-heading) }
.diagram { width: 100% }

.examples {
  display: grid;
  grid-template-columns: repeat(3, 1fr);
  gap: 0.6rem;
}

figcaption {
  color: inherit;
  font-size: clamp(0.8rem, 3vw, 1rem);
  font-weight: 600;
  text-align: center;
  text-wrap: balance;
}

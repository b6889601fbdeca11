.heat {
  position: absolute;
  inset: 0;
  background: radial-gradient(at 50% 70%, #ffab40, #b8400f 50%, #35130a);
  opacity: 0;
  transition: opacity 0.7s;
}

.heat.lit { opacity: 1; animation: appear 0.5s }

.caption {
  z-index: 1;
  margin: 0;
  padding-top: 1rem;
  font: italic 1.25rem var(--font-heading);
  text-align: center;
}

.receipt {
  z-index: 1;
  display: flex;
  flex-wrap: wrap;
  justify-content: end;
  align-items: center;
  gap: 0.5rem 0.8rem;
  min-height: 6.5rem;
  padding: 0.75rem 1.5rem;
  background: var(--paper);
  color: var(--ink);
  --star-size: 2.1rem;
}

.receipt button { height: 2.75rem; padding: 0 1.1rem; font-size: 1rem }
.outcome, .waiting { flex: 1 1 11rem; margin: 0; animation: appear 0.4s }
.waiting { font: italic 1.2rem var(--font-heading); color: var(--faded-ink) }
.finished { flex-basis: 100%; margin: 0; font-weight: 700; text-align: center; color: var(--berry) }
.outcome h2 { margin: 0; font-size: 1.6rem }
.outcome p { margin: 0; color: var(--faded-ink) }

@media (max-width: 52rem) {
  .receipt { min-height: 8rem; padding: 0.75rem; --star-size: 1.6rem }
  .outcome h2 { font-size: 1.25rem }
}

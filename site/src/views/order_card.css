.order-card {
  position: relative;
  display: grid;
  gap: 0.6rem;
  grid-area: order;
  margin-bottom: 7px;
  padding: 0.9rem 1rem;
  border-top: 5px solid var(--berry);
  border-radius: 4px 4px 0 0;
  background: var(--paper);
  filter: drop-shadow(0 2px 3px #5a341c38);
}

/* The card has been torn from a pad. */
.order-card::after {
  content: "";
  position: absolute;
  inset: 100% 0 auto;
  height: 7px;
  background: conic-gradient(from -45deg at 50% 100%, var(--paper) 90deg, transparent 0) 0 0 / 14px 7px round;
}

p, h2 { margin: 0 }

/* A home-made order's name is shown as it was typed, and may be one long word. */
h2 { font-size: 1.55rem; line-height: 1; white-space: pre-wrap; overflow-wrap: anywhere }

.heading {
  display: flex;
  justify-content: space-between;
  font-size: 0.72rem;
  font-weight: 700;
  letter-spacing: 0.08em;
  text-transform: uppercase;
  color: var(--faded-ink);
}

.par { color: var(--berry) }
.title { display: flex; justify-content: space-between; align-items: center; gap: 0.5rem }

.best {
  display: flex;
  flex: none;
  align-items: center;
  gap: 0.25rem;
  font-size: 0.75rem;
  color: var(--faded-ink);
}

.wish { font: italic 1rem / 1.25 var(--font-heading); color: var(--faded-ink) }

@media (max-width: 52rem) {
  .order-card { --layer-height: 0.65rem; gap: 0.35rem; padding: 0.5rem 0.75rem }
  h2 { font-size: 1.2rem }
  .wish { font-size: 0.9rem }
}

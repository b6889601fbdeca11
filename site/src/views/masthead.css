header { display: flex; align-items: center; gap: 0.4rem }
h1 { flex: 1; margin: 0; font-size: clamp(1rem, 4.3vw, 1.9rem); line-height: 1.05 }
em, .total { color: var(--berry) }

button { background: var(--paper); box-shadow: 0 1px 3px #5a341c40; color: var(--ink) }
button:hover { background: #fff3dc }

/* On a small phone, the buttons need a row to themselves. */
@media (max-width: 24rem) {
  header { flex-wrap: wrap; gap: 0.25rem }
  h1 { flex-basis: 100%; font-size: 1.2rem; text-align: center }
  button { flex: 1 0 2.75rem; padding-inline: 0.4rem }
  button:first-of-type { flex-basis: auto }
}

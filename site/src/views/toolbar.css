/* The toolbar is the wooden edge of the bench. */
.toolbar {
  position: relative;
  display: flex;
  justify-content: center;
  gap: 0.75rem;
  padding: 0.8rem;
  border-top: 3px solid #e0b57d;
  background: linear-gradient(#c99559, #b9824a);
}

.toolbar button {
  height: 3rem;
  padding: 0 1.4rem;
  border: 0;
  background: var(--paper);
  box-shadow: 0 3px 0 #7d5028;
  color: var(--ink);
  font-size: 1.05rem;
  font-weight: 700;
}

.toolbar button:hover { filter: brightness(1.06); translate: 0 -1px }
.toolbar button[aria-pressed="true"] { background: #1e434b; color: var(--paper) }
.toolbar button.blocked { background: #e3c9a3; color: var(--faded-ink) }
.toolbar button.hinted { background: var(--butter); forced-color-adjust: none }
.toolbar button.ready { background: var(--berry); color: var(--paper); animation: beckon 1.4s 3 }
.toolbar button:focus-visible { outline: 3px solid var(--ink); outline-offset: 2px }

.pair { display: flex }
.pair button:first-child { border-radius: var(--radius) 0 0 var(--radius) }
.pair button:last-child { border-radius: 0 var(--radius) var(--radius) 0 }

.tally {
  z-index: 1;
  display: flex;
  align-items: center;
  gap: 0.35rem;
  padding: 0.75rem 0.9rem 0 1.2rem;
}

.counts { flex: 1; line-height: 1.2 }
.tally p { margin: 0; color: #d5e6e6; white-space: nowrap }
.moves { font: 700 1.5rem var(--font-heading); color: var(--paper) }

.tally button {
  height: 2.5rem;
  padding: 0 0.75rem;
  border: 0;
  background: #1e434bb0;
  color: var(--paper);
}

.tally button:hover { background: #16343a }
.tally button:disabled { opacity: 0.4 }
.tally button:focus-visible { outline-color: var(--paper) }

@keyframes beckon {
  from { box-shadow: 0 3px 0 #7d5028, 0 0 0 0 #fffdf7 }
  to { box-shadow: 0 3px 0 #7d5028, 0 0 0 12px #fffdf700 }
}

/* The bench is at its narrowest here, beside the order card. */
@media (max-width: 56rem) {
  .toolbar button { padding: 0 0.9rem }
}

@media (max-width: 52rem) {
  .toolbar { gap: 0.4rem; padding: 0.5rem 0.3rem 0.6rem }
  .toolbar button { height: 2.75rem; padding: 0 2.4vw; font-size: 0.9rem }
  .tally { gap: 0.2rem; padding: 0.5rem 0.5rem 0 0.8rem; font-size: 0.8rem }
  .tally button { padding: 0 2.6vw }
  .moves { font-size: 1.1rem }
}

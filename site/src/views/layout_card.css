.layout {
  position: relative;
  display: grid;
  grid-template-areas: "title" "words" "sizes" "squares" "key";
  gap: 0.5rem;
  grid-area: order;
  padding: 0.7rem 1rem;
  border-top: 5px solid var(--slate);
  border-radius: 4px;
  background: var(--paper);
  box-shadow: 0 2px 4px #5a341c38;
}

h2 { grid-area: title; margin: 0; font-size: 1.55rem; line-height: 1 }
p { margin: 0; font: italic 0.95rem / 1.2 var(--font-heading); color: var(--faded-ink) }
#kitchen-words { grid-area: words }
.layout :global(.legend) { grid-area: key }

.sizes { grid-area: sizes; display: flex; flex-wrap: wrap; justify-content: space-between; gap: 0.3rem }
.size { display: flex; align-items: center; gap: 0.4rem; font-size: 0.8rem }
.size button[aria-pressed="true"] { background: #1e434b; color: var(--paper) }

.squares { grid-area: squares; position: relative; display: grid; justify-content: center; gap: 3px }
.line { display: flex; align-items: center; gap: 3px }
.letter { width: 1.1rem; font: italic 1rem var(--font-heading); color: var(--faded-ink) }

.square {
  display: grid;
  place-items: stretch;
  grid-template: 1fr / 1fr;
  width: 2.9rem;
  height: 2.4rem;
  padding: 5px;
  border: 1px solid var(--crust);
  border-radius: 6px;
  background: var(--dough);
  touch-action: manipulation;
}

/* This lies over one of the card's rows, so that it moves nothing. */
.dropped {
  position: absolute;
  inset: 0 0 auto;
  z-index: 1;
  display: none;
  place-items: center;
  grid-row: words;
  min-height: 100%;
  padding: 0.2rem 0.4rem;
  background: var(--berry);
  color: var(--paper);
  font-size: 0.9rem;
  text-align: center;
}

.dropped.low { grid-row: key }

/* In these windows, the bench's own notice may be out of sight. */
@media (max-width: 52rem), (max-height: 40rem) {
  .dropped { display: grid }
}

/* A press can shorten the slices, and so the page, which would pull the squares from under a finger
   if it were scrolled to its end. So on a phone it goes on for a whole window beneath them. */
@media (pointer: coarse) and ((max-width: 52rem) or (max-height: 40rem)) {
  .squares::after { content: ""; position: absolute; top: 100%; width: 1px; height: 100lvh; visibility: hidden }
}

@media (max-width: 52rem) {
  .layout { gap: 0.35rem; padding: 0.5rem 0.75rem }
  h2 { font-size: 1.2rem }
}

.inside { --layer-height: 0.6rem; grid-area: inside; min-height: 0; overflow-y: auto }

h2 {
  display: flex;
  justify-content: space-between;
  align-items: baseline;
  margin: 0 0 0.4rem;
  font-size: 1.1rem;
}

small { font: 0.75rem var(--font-sans); color: var(--faded-ink) }
ol { display: grid; gap: 0.4rem; margin: 0; padding: 0; list-style: none }

li {
  margin: 0;
  padding: 0.25rem calc(1rem - 2px) 0.45rem;
  border: 2px solid transparent;
  border-radius: 10px;
  background: #fffaf0b0;
}

li.perfect { border-color: var(--leaf); background: #f1f8e6 }

p {
  display: flex;
  justify-content: space-between;
  margin: 0 0 0.15rem;
  font-size: 0.75rem;
  color: var(--faded-ink);
}

.perfect p { font-weight: 700; color: var(--leaf) }

/* On a touch screen, or in a window too short for the list to scroll by itself, the page scrolls. */
@media (pointer: coarse), (max-height: 40rem) {
  .inside { align-self: start; padding-bottom: 1rem }
}

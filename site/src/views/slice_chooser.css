.chooser { display: flex; flex-direction: column; gap: 0.5rem }

/* The padding leaves room for a ring of focus. */
.rows { display: grid; gap: 0.4rem; margin: -3px; padding: 3px; overflow-y: auto }

.choice {
  display: flex;
  flex-flow: row nowrap;
  align-items: center;
  gap: 0.5rem;
  padding: 0.45rem 0.6rem;
  border: 2px solid transparent;
  border-radius: 10px;
  background: #fffaf0b0;
  cursor: pointer;
}

.choice:has(:checked) { border-color: var(--berry); background: var(--paper) }
.choice input { flex: none; margin: 0 }
.choice :global(.slice) { flex: 1 }
b { flex: none; font-size: 0.75rem; color: var(--faded-ink) }

.finish { display: grid; grid-template-columns: minmax(0, 1fr) auto; align-items: end; gap: 0.5rem }
.finish label { font-size: 0.8rem }
.objection { margin: 0; padding: 0.4rem 0.7rem; border-radius: 6px; background: var(--berry); color: var(--paper) }

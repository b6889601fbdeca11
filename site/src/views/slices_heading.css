h2 { display: flex; justify-content: space-between; align-items: baseline; margin: 0; font-size: 1.1rem }
small { font: 0.75rem var(--font-sans); color: var(--faded-ink) }

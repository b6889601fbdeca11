.rule {
  display: flex;
  flex-wrap: wrap;
  justify-content: center;
  align-items: center;
  gap: 0.5rem 1rem;
  padding: 0.6rem 0.8rem;
  border-radius: var(--radius);
  background: var(--paper);
}

.rule p { flex: 1 1 14rem; margin: 0 }

.example {
  --layer-height: 0.65rem;
  display: grid;
  grid-template-columns: 5.5rem auto 5.5rem;
  align-items: center;
  gap: 0.4rem;
}

.example :global(.column) { flex-basis: 1.75rem }
b { color: var(--berry) }
.keys { display: grid; grid-template-columns: 1fr 1fr; column-gap: 2rem; margin: 0 }

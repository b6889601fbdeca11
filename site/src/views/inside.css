.inside { overflow-y: auto }

ol { display: grid; gap: 0.4rem; margin: 0.4rem 0 0; padding: 0; list-style: none }

li {
  margin: 0;
  padding: 0.25rem calc(1rem - 2px) 0.45rem;
  border: 2px solid transparent;
  border-radius: 10px;
  background: #fffaf0b0;
}

li.perfect { border-color: var(--leaf); background: #f1f8e6 }

p {
  display: flex;
  justify-content: space-between;
  margin: 0 0 0.15rem;
  font-size: 0.75rem;
  color: var(--faded-ink);
}

.perfect p { font-weight: 700; color: var(--leaf) }

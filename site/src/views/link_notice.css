.notice {
  grid-area: 1 / 1 / -1 / -1;
  place-self: start center;
  width: min(100%, 30rem);
  margin-top: 3rem;
  padding: 1.5rem;
  border-top: 5px solid var(--berry);
  border-radius: 4px;
  background: var(--paper);
  box-shadow: 0 2px 4px #5a341c38;
  text-align: center;
}

h2 { margin: 0; font-size: 1.55rem }
p { margin: 0.5rem 0; color: var(--faded-ink) }
button { margin-top: 0.5rem }

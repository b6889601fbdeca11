ol {
  display: grid;
  grid-template-columns: repeat(auto-fill, minmax(min(10rem, 45%), 1fr));
  gap: 0.7rem;
  margin: 0;
  padding: 0;
  list-style: none;
}

li { display: grid; margin: 0; min-width: 0 }

.ticket {
  --layer-height: 0.45rem;
  display: grid;
  grid-template: auto 1fr auto / minmax(0, 1fr);
  align-items: center;
  gap: 0.5rem;
  min-height: 9rem;
  padding: 0.6rem 0.7rem;
  border-top: 4px solid var(--crust);
  border-radius: 4px;
  background: var(--paper);
  box-shadow: 0 1px 4px #5a341c40;
  color: var(--ink);
  text-decoration: none;
  transition: rotate 0.15s;
}

.ticket:hover { rotate: -1.5deg }
.ticket[aria-current] { border-color: var(--berry); box-shadow: 0 0 0 2px var(--berry) }
b { font: 700 1rem / 1.1 var(--font-heading); white-space: pre-wrap; overflow-wrap: anywhere }

.score {
  display: flex;
  justify-content: space-between;
  font-size: 0.75rem;
  color: var(--faded-ink);
}

.home-made { outline: none }
.home-made h3 { margin: 0.5rem 0; font-size: 1.3rem }
.home-made p { margin: 0; color: var(--faded-ink) }
.home-made li { grid-template: 1fr auto / minmax(0, 1fr); gap: 0.2rem }
.home-made button { justify-self: end }

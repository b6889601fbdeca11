.advice {
  z-index: 1;
  display: grid;
  place-items: center;
  min-height: 3rem;
  margin: 0;
  padding: 0 1rem 0.3rem;
  font: italic 1.15rem / 1.15 var(--font-heading);
  text-align: center;
}

.advice.refused { background: var(--berry) }

@media (max-width: 52rem) {
  .advice { font-size: 0.95rem }
}

.bench {
  position: relative;
  display: grid;
  grid-area: bench;
  grid-template: auto minmax(0, 1fr) auto auto / minmax(0, 1fr);
  overflow: hidden;
  border-radius: 18px;
  background: url(../../flour.svg) center / cover, radial-gradient(at 45% 40%, #41767f, var(--slate) 75%);
  box-shadow: 0 5px 0 #1f434a, 0 8px 14px #5a341c40;
  color: var(--paper);
  outline: none;
}

.picture {
  display: block;
  width: 100%;
  overflow: visible;
  user-select: none;
  touch-action: none;
  cursor: grab;
}

.picture:active { cursor: grabbing }
.row-name { fill: #d5e6e6; font: italic 22px var(--font-heading); text-anchor: middle }

.advice {
  z-index: 1;
  display: grid;
  place-items: center;
  min-height: 3rem;
  margin: 0;
  padding: 0 1rem 0.3rem;
  font: italic 1.15rem / 1.15 var(--font-heading);
  text-align: center;
}

.advice.refused { background: var(--berry) }

@media (max-width: 52rem) {
  .bench { grid-template-rows: none }
  .advice { font-size: 0.95rem }
}

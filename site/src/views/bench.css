.bench {
  position: relative;
  display: grid;
  grid-area: bench;
  grid-template: auto minmax(0, 1fr) auto auto / minmax(0, 1fr);
  overflow: hidden;
  border-radius: 18px;
  background: url(../../flour.svg) center / cover, radial-gradient(at 45% 40%, #41767f, var(--slate) 75%);
  box-shadow: 0 5px 0 #1f434a, 0 8px 14px #5a341c40;
  color: var(--paper);
  outline: none;
}

.picture {
  display: block;
  width: 100%;
  overflow: visible;
  user-select: none;
  touch-action: none;
  cursor: grab;
}

.picture:active { cursor: grabbing }
.row-name { fill: #d5e6e6; font: italic 22px var(--font-heading); text-anchor: middle }

@media (max-width: 52rem) {
  .bench { grid-template-rows: none }
}

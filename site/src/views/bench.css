.bench {
  display: grid;
  grid-area: bench;
  grid-template: minmax(0, 1fr) auto / minmax(0, 1fr);
  overflow: hidden;
  border-radius: 18px;
  background: url(../../flour.svg) center / cover, radial-gradient(at 45% 40%, #41767f, var(--slate) 75%);
  box-shadow: 0 5px 0 #1f434a, 0 8px 14px #5a341c40;
  color: var(--paper);
}

.worktop { position: relative; display: grid; place-items: center; container-type: size }

/* The stage has the picture's proportions, so that a place on one is the same place on the other. */
.stage { position: relative; width: min(100cqw, 100cqh * 800 / 540); container-type: inline-size; outline: none }
.picture { display: block; width: 100%; overflow: visible; user-select: none }
.row-name { fill: #d5e6e6; font: italic 22px var(--font-heading); text-anchor: middle }

@media (max-width: 52rem) {
  .bench { grid-template-rows: auto auto }
  .worktop { aspect-ratio: 800 / 570 }
}

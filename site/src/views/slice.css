.slice { display: flex; justify-content: center; align-items: end; gap: 2px; min-width: 0 }
.column { flex: 0 1 3.5rem; min-width: 0 }

.layers {
  display: flex;
  flex-direction: column-reverse;
  max-height: 9rem;
  overflow: hidden;
  border: 1px solid var(--crust);
  border-radius: 6px;
}

.layer { height: var(--layer-height, 0.9rem) }

/* A high-contrast theme would otherwise remove these backgrounds. */
.layer, .swatch, .pat { forced-color-adjust: none }

/* Each filling has a texture as well as a color, for those who can't tell the colors apart. */
.dough { background: var(--dough) }
.butter { background: linear-gradient(#ffe27a 35%, var(--butter) 35%) }

.chocolate {
  background: repeating-linear-gradient(90deg, var(--chocolate) 0 12px, #3a1d10 12px 14px);
}

.almond {
  background: radial-gradient(3px 1.5px, #ffe9d6 85%, transparent) center / 11px 100% var(--almond);
}

.mark {
  display: grid;
  place-items: center;
  padding-top: 2px;
  font-size: 0.8rem;
  color: var(--berry);
}

.mark.right { color: var(--leaf) }

.legend {
  display: flex;
  flex-wrap: wrap;
  justify-content: center;
  gap: 0 0.65rem;
  margin: 0;
  padding: 0;
  font-size: 0.75rem;
  color: var(--faded-ink);
}

.legend li { display: flex; align-items: center; gap: 0.25rem; margin: 0 }
.swatch { width: 0.8rem; height: 0.8rem; border: 1px solid var(--crust); border-radius: 3px }
.pat { border-radius: 4px }
.pat.almond { background-size: 11px 9px }

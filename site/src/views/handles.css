.handle {
  position: absolute;
  display: grid;
  place-items: center;
  min-width: 0;
  min-height: 0;
  aspect-ratio: 1;
  padding: 0;
  border-radius: 50%;
  background: none;
  translate: -50% -50%;
  animation: appear 0.2s;
}

.knob {
  position: absolute;
  inset: 14%;
  display: grid;
  place-content: center;
  border-radius: 50%;
  background: #1e434b;
  box-shadow: 0 0 0 1.5px #a5c6c9;
  color: var(--paper);
  font-size: max(0.7rem, 2.2cqw);
  forced-color-adjust: none;
  transition: background 0.15s, scale 0.15s;
}

.trim .knob { background: var(--berry); box-shadow: 0 0 0 1.5px #f3bcc2 }

.hinted .knob {
  background: var(--butter);
  box-shadow: 0 0 14px 4px var(--butter);
  color: var(--ink);
}

.handle:is(:hover, :focus-visible) .knob {
  background: var(--paper);
  color: var(--ink);
  scale: 1.15;
}

/* Each icon is drawn for a part on the left, and is turned to suit the other sides. */
.right .knob { transform: scaleX(-1) }
.back .knob { transform: rotate(90deg) }
.front .knob { transform: rotate(90deg) scaleX(-1) }

.leader { stroke: #a5c6c9; stroke-width: 2 }

/* On a phone, the knob and its ring fill the button. */
@media (max-width: 30rem) {
  .knob { inset: 2px; font-size: 0.8rem }
}

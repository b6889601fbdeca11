.worktop { position: relative; display: grid; place-items: center; container-type: size }

.stage {
  position: relative;
  width: min(100cqw, 100cqh * 800 / 540);
  container-type: inline-size;
  outline: none;
}

@media (max-width: 52rem) {
  .worktop { width: 100%; max-height: 70dvh; aspect-ratio: 800 / 570 }
}

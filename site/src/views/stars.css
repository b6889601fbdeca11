.stars { display: inline-flex }

svg {
  width: var(--star-size, 1rem);
  fill: none;
  stroke: var(--crust);
  stroke-width: 1.5;
  stroke-linejoin: round;
}

.earned { fill: var(--butter); animation: pop 0.35s backwards }
.earned:nth-child(2) { animation-delay: 0.12s }
.earned:nth-child(3) { animation-delay: 0.24s }

@keyframes pop {
  from { scale: 0 }
  70% { scale: 1.3 }
}

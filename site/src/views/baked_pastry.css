.baked { display: block; width: 100%; overflow: visible; animation: appear 0.4s }

.rim {
  fill: none;
  stroke: var(--berry);
  stroke-width: 4;
  stroke-dasharray: 1 11;
  stroke-linecap: round;
}

.half { stroke-linejoin: round; stroke-linecap: round }
.sugar { fill: #fffaf0 }
.crumb { fill: #fceec9; stroke: #c9802f; stroke-width: 7 }
.leaf { fill: none; stroke: #e6c68a; stroke-width: 2; stroke-dasharray: 62 9 21 14 95 8 }

.seam { stroke-width: 1.5 }
.butter { fill: var(--butter); stroke: #e8ac0c }
.chocolate { fill: var(--chocolate); stroke: #402011 }
.almond { fill: var(--almond); stroke: #c46d4c }

.glint { fill: none; stroke-width: 3.5; stroke-dasharray: 30 9 3 26 }
.butter .glint { stroke: #ffefa8 }
.chocolate .glint { stroke: #8a5238 }
.almond .glint { stroke: #ffe9d6; stroke-dasharray: 4 13 }

.steam path {
  fill: none;
  stroke: #fff;
  stroke-width: 9;
  stroke-linecap: round;
  opacity: 0;
  animation: drift 3s 5 linear;
}

.steam path:nth-child(2) { animation-delay: 1s }
.steam path:nth-child(3) { animation-delay: 0.4s }

@keyframes drift {
  30% { opacity: 0.25 }
  to { translate: 0 -70px }
}

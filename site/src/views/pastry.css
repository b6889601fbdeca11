/* Each face is a stretched unit square, and its outline mustn't stretch with it. */
rect { stroke-linejoin: round; vector-effect: non-scaling-stroke }

.shadow { fill: #0d2429; stroke: #0d2429; stroke-width: 10; opacity: 0.35 }
.shade { fill: #6b3410 }
.flat { stroke-width: 2 }

.dough { fill: var(--dough); stroke: #dfc38e }
.butter { fill: var(--butter); stroke: #e8ac0c }
.chocolate { fill: var(--chocolate); stroke: #402011 }
.almond { fill: var(--almond); stroke: #c46d4c }

.flour { stroke: #fffaf0; stroke-width: 0.04; stroke-linecap: round }
.gloss { fill: none; stroke: #ffe98f; stroke-width: 0.07; stroke-linecap: round }
.squares { fill: #73402a }
.flakes { fill: #ffe9d6; stroke: #b55f3d; stroke-width: 0.025 }

/* When a roll is refused, the fillings that are in the way are picked out. */

:global(.sticky) .flat:not(.dough) {
  stroke: #e3203c;
  stroke-width: 6;
  animation: throb 0.35s 4 alternate;
}

@keyframes throb { to { stroke-width: 13 } }

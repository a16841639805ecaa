.network { margin: 0 }
.network svg { display: block; width: 100%; max-width: 42rem; height: auto; margin-inline: auto }
.network figcaption { margin-top: 0.5rem; color: var(--muted-foreground); font-size: 0.8125rem }
.network text { fill: var(--foreground); font-size: 13px; dominant-baseline: central }

.junction circle { fill: var(--card); stroke: var(--foreground); stroke-width: 2 }
.row-junction text { text-anchor: end }
.network .within { fill: var(--muted-foreground); font-size: 11px }

.pipe { fill: none; stroke: var(--line); stroke-width: 3.5; cursor: pointer }
.pipe.drift-still:not(.chosen, :hover) { opacity: 0.55; stroke-width: 2.5 }
.pipe:is(.chosen, :hover) { stroke-width: 7 }
.pipe:not(.drift-still) { stroke-dasharray: 10 4 }

.network .pipe-label {
  stroke: var(--card);
  stroke-width: 12;
  stroke-linejoin: round;
  paint-order: stroke;
  font-size: 17px;
  font-weight: 700;
  text-anchor: middle;
  pointer-events: none;
}

@media (max-width: 34rem) {
  .network svg { overflow: visible }
  .network text { font-size: 15px }
}

@media (prefers-reduced-motion: no-preference) {
  .drift-forward { animation: drift 0.7s linear 8 }
  .drift-backward { animation: drift 0.7s linear 8 reverse }
}

@keyframes drift { to { stroke-dashoffset: -14 } }

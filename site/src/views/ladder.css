.ladder { flex: 1; min-height: 0; padding-inline-start: var(--ladder-gutter); padding-bottom: 1.2rem }

svg { display: block; width: 100%; height: 100%; overflow: visible }

text { dominant-baseline: central; text-anchor: middle; font-size: 12px }

.rung { stroke: var(--stage-line) }

.rung.home { stroke-width: 2.5 }

.rung-name { text-anchor: end; fill: var(--stage-muted) }

.bead circle {
  fill: var(--bead, #f0cd82);
  transform-box: fill-box;
  transform-origin: center;
  transition: scale 150ms;
  animation: pop 160ms ease-out;
}

.bead text { fill: var(--stage); font-weight: 700; font-size: 11.5px }

.bead.blank circle { r: 10px; fill: var(--stage); stroke: var(--bead, #f0cd82); stroke-width: 1.5; stroke-dasharray: 3 2.2 }

.bead.blank text { fill: var(--bead, #f0cd82); font-size: 13px }

.bead.lit circle { scale: 1.3; filter: drop-shadow(0 0 7px var(--bead, #f0cd82)) }

@keyframes pop { from { scale: 0.4 } }

@media (prefers-reduced-motion: reduce) {
  .bead circle { animation: none }
}

@media (max-width: 40rem) {
  .bead circle { r: 11px }
  .bead text { font-size: 10px }
}

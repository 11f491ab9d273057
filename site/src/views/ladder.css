/* The gutter has the names of the rungs. */
.ladder, .places { --gutter: 2.2rem }

.ladder { flex: 1; min-height: 0; padding-inline-start: var(--gutter); padding-bottom: 1.2rem }

svg { display: block; width: 100%; height: 100%; overflow: visible }

text { dominant-baseline: central; text-anchor: middle; font-size: 12px }

.rung { stroke: var(--stage-line) }

.rung.home { stroke-width: 2.5 }

.rung-name { text-anchor: end; fill: var(--stage-muted) }

.sheet { position: relative; display: flex; flex: 1; flex-direction: column; min-height: 0 }

.places { position: absolute; inset: 0 0 -0.55rem var(--gutter); display: flex }

.place { flex: 1; min-width: 0; height: 100%; padding: 0; border-radius: 10px; cursor: pointer; touch-action: manipulation }

/* The outline is for a screen with forced colors too. */
.place[aria-current="true"] { background: #ffffff14; outline: 1.5px solid var(--stage-muted); outline-offset: -1px }

.place:focus-visible { outline: 3px solid white }

.past-end::after { content: ""; position: absolute; inset: 0 -7px 0 auto; border-right: 3px solid var(--stage-muted) }

.selection { margin: 0; font-size: 0.78rem; color: var(--stage-muted); text-align: center }

.pulse { fill: #4b4e80; transform-box: fill-box; transform-origin: center; transition: scale 250ms, fill 250ms }

.pulse.lit { fill: #ffd98a; scale: 1.9; filter: drop-shadow(0 0 5px #ffd98a); transition-duration: 40ms }

.path { stroke: #e2b35b; stroke-width: 3; stroke-linecap: round }

.bead circle {
  fill: var(--bead, #f0cd82);
  transform-box: fill-box;
  transform-origin: center;
  transition: scale 150ms;
  animation: pop 160ms ease-out;
}

.bead text { fill: var(--stage); font-weight: 700; font-size: 11.5px }

.bead.blank circle { r: 10px; fill: var(--stage); stroke: var(--bead, #f0cd82); stroke-width: 1.5; stroke-dasharray: 3 2.2 }

.bead.blank text { fill: var(--bead, #f0cd82); font-size: 13px }

.bead.lit circle { scale: 1.3; filter: drop-shadow(0 0 7px var(--bead, #f0cd82)) }

@keyframes pop { from { scale: 0.4 } }

@media (prefers-reduced-motion: reduce) {
  .bead circle { animation: none }
}

@media (max-width: 40rem) {
  .ladder, .places { --gutter: 1.8rem }
  .bead circle { r: 11px }
  .bead text { font-size: 10px }
}

.sheet { position: relative; display: flex; flex: 1; flex-direction: column; min-height: 0 }

.places { position: absolute; inset: 0 0 -0.55rem var(--ladder-gutter); display: flex }

.place { flex: 1; min-width: 0; height: 100%; padding: 0; border-radius: 10px; cursor: pointer; touch-action: manipulation }

/* The outline is for a screen with forced colors too. */
.place[aria-current="true"] { background: #ffffff14; outline: 1.5px solid var(--stage-muted); outline-offset: -1px }

.place:focus-visible { outline: 3px solid white }

.past-end::after { content: ""; position: absolute; inset: 0 -7px 0 auto; border-right: 3px solid var(--stage-muted) }

.selection { margin: 0; font-size: 0.78rem; color: var(--stage-muted); text-align: center }

.pulse { fill: #4b4e80; transform-box: fill-box; transform-origin: center; transition: scale 250ms, fill 250ms }

.pulse.lit { fill: var(--lit); scale: 1.9; filter: drop-shadow(0 0 5px var(--lit)); transition-duration: 40ms }

.path { stroke: var(--brass); stroke-width: 3; stroke-linecap: round }

[data-mark="right"] { --bead: var(--stage-right) }
[data-mark="carried"] { --bead: #9fd0ff }
[data-mark="wrong"] { --bead: var(--stage-hearing) }
[data-mark="extra"], [data-mark="blank"], [data-mark="spare"] { --bead: var(--stage-memory) }
[data-mark="unjudged"] { --bead: #7d7fab }

text { dominant-baseline: central; text-anchor: middle; font-size: 11.5px }

.band { --tint: var(--stage-hearing) }

.band[data-cause="memory"] { --tint: var(--stage-memory) }

.band rect { fill: var(--tint); opacity: 0.12 }

.band circle { fill: var(--tint) }

.band text { fill: var(--stage); font-weight: 700 }

.tune-link { stroke: var(--stage-text); stroke-width: 1.5; stroke-dasharray: 2 5; stroke-linecap: round }

.answer-link { stroke: var(--bead); stroke-width: 3; stroke-linecap: round }

.answer-link[data-mark="unjudged"] { stroke-width: 2 }

.ring circle {
  fill: var(--stage);
  stroke: var(--stage-text);
  stroke-width: 1.5;
  transform-box: fill-box;
  transform-origin: center;
  transition: scale 150ms;
}

.ring text { fill: var(--stage-text) }

.ring.lit circle { scale: 1.3; stroke: var(--lit); stroke-width: 3; filter: drop-shadow(0 0 7px var(--lit)) }

.legend {
  display: flex;
  flex-wrap: wrap;
  justify-content: center;
  gap: 0.1rem 1rem;
  margin: 0;
  padding: 0;
  font-size: 0.78rem;
  color: var(--stage-muted);
  list-style: none;
}

.legend li { display: flex; align-items: center; gap: 0.35rem; margin: 0 }

.legend li::before { content: ""; width: 0.7rem; height: 0.7rem; border-radius: 50%; background: var(--bead, none) }

.legend li[data-mark="played"]::before { border: 1.5px solid var(--stage-text) }

@media (max-width: 40rem) {
  .legend { gap: 0 0.55rem; font-size: 0.7rem }
  .legend li { gap: 0.2rem }
  .ring circle { r: 13px }
  .ring text { font-size: 10px }
}

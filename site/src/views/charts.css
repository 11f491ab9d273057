.leap-chart { height: 23rem; padding-inline-start: 3.4rem }

svg { display: block; width: 100%; height: 100%; overflow: visible }

.rule { stroke: var(--border); opacity: 0.6 }

.rule.zero { stroke: var(--muted-foreground); opacity: 1 }

.axis { dominant-baseline: central; text-anchor: end; font-size: 11px; fill: var(--muted-foreground) }

.true-size { fill: var(--brass); opacity: 0.35 }

.dot { fill: var(--hearing); stroke: var(--panel); stroke-width: 1.5 }

.dot.right { fill: var(--right) }

ol, ul, li { margin: 0; padding: 0; list-style: none }

.length-chart { display: flex; align-items: end; gap: 2px; height: 8.5rem; border-bottom: 1px solid var(--border) }

.length-chart li {
  container-type: inline-size;
  flex: 1;
  max-width: 1.8rem;
  border-radius: 4px 4px 0 0;
  font-size: 0.6rem;
  letter-spacing: -0.08em;
  line-height: 1.8;
  text-align: center;
  background: color-mix(in srgb, var(--right) 28%, transparent);
}

.length-chart .slipped { color: var(--panel); background: var(--memory) }

@container (max-width: 10px) {
  .length-chart span { display: none }
}

.kind-chart { display: grid; grid-template-columns: auto 1fr auto; gap: 0.3rem 0.7rem; font-size: 0.9rem }

.kind-chart li { display: grid; grid-column: 1 / -1; grid-template-columns: subgrid; align-items: center }

.kind-chart strong { text-align: end }

.track span { display: block; height: 0.6rem; border-radius: 0.3rem; background: var(--hearing) }

[data-cause="memory"] .track span { background: var(--memory) }

.findings { display: grid; gap: 0.9rem; margin: 0; padding: 0; list-style: none }

li { display: grid; grid-template-columns: auto 1fr auto; align-items: center; gap: 0.2rem 0.55rem; margin: 0 }

.marker {
  display: grid;
  place-content: center;
  width: 1.4rem;
  height: 1.4rem;
  border-radius: 50%;
  font-size: 0.75rem;
  font-weight: 700;
  color: var(--stage);
  background: var(--stage-hearing);
}

[data-cause="memory"] .marker { background: var(--stage-memory) }

h3 { margin: 0; font: 600 0.95rem / 1.25 var(--font-sans) }

li p { grid-column: 2 / -1; margin: 0; font-size: 0.9rem }

.all-right { display: flex; align-items: center; gap: 0.5rem; margin: 0 }

.all-right :global(svg) { flex: none; color: var(--right) }

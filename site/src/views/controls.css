.controls { display: flex; flex-wrap: wrap; justify-content: flex-end; gap: 0.5rem; margin-top: 0.25rem }

.group { display: flex; gap: 0.5rem; margin-inline-end: auto }

button { min-height: 2.75rem; color: inherit; background: #ffffff12; border-color: #ffffff1f }

button:hover { background: #ffffff24 }

button[aria-pressed="true"] { background: #ffffff2b; box-shadow: inset 0 0 0 1.5px var(--stage-muted) }

.primary { min-width: 9rem }

/* Check gives up some of its width before the row wraps. */
.hand-in { flex: 1; min-width: fit-content; max-width: 9rem }

.primary { font-weight: 600; color: var(--stage); background: var(--stage-text) }

.primary:hover { background: white }

@media (max-width: 40rem) {
  .group { width: 100% }
  .examples { display: grid; grid-template-columns: 1fr 1fr; order: 1 }
  button { flex: 1 }
  .hand-in { max-width: none }
}

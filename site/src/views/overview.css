.overview { display: grid; grid-template-columns: minmax(0, 6fr) minmax(0, 5fr); gap: 1rem }

.leaps { grid-row: span 2 }

.tunes { --background: var(--panel); grid-column: 1 / -1 }

header { display: flex; flex-wrap: wrap; align-items: center; gap: 0.5rem }

header h2 { flex: 1; white-space: nowrap }

.totals { grid-column: 1 / -1 }

dl.figures { display: grid; gap: 0.7rem; grid-template-columns: repeat(4, 1fr); margin: 0 }

dt { font-size: 0.85rem; font-weight: 400; color: var(--muted-foreground) }

dd { margin: 0; font: 700 1.7rem / 1.2 var(--font-heading) }

@media (max-width: 52rem) {
  .overview { grid-template-columns: minmax(0, 1fr) }
  dl.figures { grid-template-columns: 1fr 1fr }
}

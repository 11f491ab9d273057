h2 { outline: none }

.hearing { color: var(--hearing) }

.memory { color: var(--memory) }

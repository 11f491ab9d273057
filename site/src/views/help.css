.hearing { color: var(--hearing) }

.memory { color: var(--memory) }

.review { width: 46rem; max-width: calc(100vw - 1rem) }

.review h2 { margin: 0; outline: none }

.backdrop { padding: 0.9rem; border-radius: 14px; background: var(--stage) }

.backdrop :global(.board) { height: 19rem }

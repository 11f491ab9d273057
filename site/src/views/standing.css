.memory { --pip: var(--memory) }

.ear { --pip: var(--hearing) }

header { display: flex; align-items: baseline; justify-content: space-between }

header strong { font: 700 1.3rem var(--font-heading); color: var(--pip) }

.pips { display: flex; justify-content: space-between; gap: 4px }

.pips span {
  width: 0.6rem;
  aspect-ratio: 1;
  border-radius: 50%;
  background: color-mix(in srgb, var(--pip) 16%, transparent);
  transition: background 400ms;
}

.memory .pips span { width: 1.05rem }

.pips .filled { background: var(--pip) }

ul { display: grid; gap: 0.5rem; margin: 0; padding: 0; list-style: none }

li { display: grid; grid-template-columns: 1fr auto; align-items: center; margin: 0; line-height: 1.3 }

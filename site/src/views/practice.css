.practice { display: grid; grid-template-columns: minmax(0, 1fr) 21.5rem; align-items: start; gap: 1.25rem }

aside { display: grid; grid-template-columns: minmax(0, 1fr); gap: 1rem }

@media (max-width: 60rem) {
  .practice { grid-template-columns: minmax(0, 1fr) }
}

.stage {
  display: grid;
  grid-template-columns: minmax(0, 1fr);
  gap: 1rem;
  padding: clamp(0.9rem, 2.5vw, 1.5rem);
  border-radius: 20px;
  color: var(--stage-text);
  background: radial-gradient(120% 80% at 50% 0, #25274d, var(--stage));
  box-shadow: 0 18px 40px -22px #191a33;
  outline: none;
}

header { display: flex; align-items: start; justify-content: space-between; gap: 1rem; min-height: 3.6rem }

header h2 { margin: 0; font-size: 1.6rem; line-height: 1.25 }

header p { margin: 0; color: var(--stage-muted) }

.facts { padding-top: 0.45rem; font-size: 0.85rem; white-space: nowrap }

@media (max-width: 40rem) {
  header { flex-direction: column-reverse; justify-content: flex-end; gap: 0; min-height: 6.2rem }
  header h2 { font-size: 1.35rem }
  .facts { padding: 0 }
}

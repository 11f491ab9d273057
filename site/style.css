@import "stet/look";

@palette { color: #4b47b8; gray: warm }

:root {
  --radius: 10px;
  --font-heading: "Iowan Old Style", "Palatino Linotype", Palatino, Georgia, serif;

  /* Hearing is coral and memory is violet, all through the page. */
  --hearing: #c8452f;
  --memory: #6b46c8;
  --right: #14764c;
  --paper: #f6f2ea;
  --panel: #fffdf8;

  /* The stage is dark in both themes. */
  --stage: #191a33;
  --stage-line: #34365e;
  --stage-text: #f6f1e4;
  --stage-muted: #b4b5d6;
  --stage-hearing: #ff8f7d;
  --stage-memory: #cdb0ff;
  --stage-right: #7fe0b4;

  /* The bars are brass, and a note is gold while it sounds. */
  --brass: #e2b35b;
  --lit: #ffd98a;
}

@media (prefers-color-scheme: dark) {
  :root {
    --hearing: var(--stage-hearing);
    --memory: var(--stage-memory);
    --right: var(--stage-right);
    --paper: #0f0f1a;
    --panel: #1a1a28;
  }
}

html, body { background: var(--paper) }

h2 { font-family: var(--font-heading) }

.page { max-width: 78rem; margin-inline: auto; padding: 0 clamp(0.6rem, 2.5vw, 2rem) 2rem }

.masthead { display: flex; flex-wrap: wrap; align-items: center; gap: 0.25rem 1rem; padding-block: 0.9rem }

.masthead h1 { display: flex; align-items: center; gap: 0.5rem; margin: 0 auto 0 0; font-size: clamp(1.15rem, 4vw, 1.5rem) }

.masthead h1 svg { color: var(--primary-text) }

.masthead [role="tablist"] { margin: 0 }

main > .alert { margin-block: 0 1rem }

[role="tabpanel"] { margin: 0; padding: 0 }

@media (max-width: 40rem) {
  .masthead { gap: 0; padding-block: 0.4rem 0.6rem }
  .masthead [role="tablist"] { order: 1; width: 100% }
  .masthead [role="tab"] { flex: 1; justify-content: center }
}

/* This holds a ladder and any legend, and keeps one height so that the bars below never move. */
.board {
  /* The gutter has the names of the rungs. */
  --ladder-gutter: 2.2rem;

  display: flex;
  flex-direction: column;
  gap: 0.6rem;
  height: clamp(18rem, 100dvh - 25.5rem, 26rem);
}

@media (max-width: 40rem) {
  .board { --ladder-gutter: 1.8rem; height: 18.5rem }
}

.panel {
  display: grid;
  grid-template-columns: minmax(0, 1fr);
  align-content: start;
  gap: 0.7rem;
  padding: 1.1rem 1.2rem;
  border: 1px solid var(--border);
  border-radius: 16px;
  background: var(--panel);
}

.panel h2 { margin: 0; font-size: 1.15rem }

.panel > p { margin: 0; font-size: 0.9rem }

@import "stet/look";

@palette { color: #4b47b8; gray: warm }

:root {
  --radius: 10px;
  --font-heading: "Iowan Old Style", "Palatino Linotype", Palatino, Georgia, serif;

  /* The stage is dark in both themes. */
  --stage: #191a33;
  --stage-line: #32345a;
}

.stage { background: var(--stage); color: white; padding: 1.5rem }

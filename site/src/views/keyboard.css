.keyboard {
  position: relative;
  display: grid;
  grid-template-columns: repeat(8, minmax(0, 1fr));
  align-items: center;
  gap: clamp(4px, 1vw, 10px);
  height: 7rem;
}

/* These are the two rails that the bars rest on. */
.keyboard::before {
  content: "";
  position: absolute;
  inset: 20% -8px;
  border-block: 5px solid var(--stage-line);
}

.bar {
  position: relative;
  display: grid;
  place-content: center;
  justify-items: center;
  padding: 0;
  border-radius: 10px;
  color: #2b1c05;
  background:
    radial-gradient(circle at 50% 10px, #7a5519 2.5px, transparent 3.5px),
    radial-gradient(circle at 50% calc(100% - 10px), #7a5519 2.5px, transparent 3.5px),
    linear-gradient(100deg, #f6d996, var(--brass));
  box-shadow: 0 4px 0 #8a6220;
  transition: translate 90ms, box-shadow 90ms, filter 200ms;
  touch-action: manipulation;
  user-select: none;
}

.bar:hover { filter: brightness(1.07) }

.bar:focus-visible { outline: 3px solid white; outline-offset: 2px }

.bar.lit {
  translate: 0 3px;
  filter: brightness(1.18);
  box-shadow: 0 1px 0 #8a6220, 0 0 22px color-mix(in srgb, var(--lit) 53.33%, transparent);
}

.bar[aria-disabled="true"] { opacity: 1; filter: saturate(0.35) brightness(0.55); cursor: default }

.name { font: 600 clamp(0.9rem, 2.4vw, 1.2rem) / 1.3 var(--font-heading) }

.digit { font-size: 0.7rem; color: #5c4010 }

@media (hover: none) and (pointer: coarse) {
  .digit { display: none }
}

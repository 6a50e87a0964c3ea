.page { display: grid; grid-template-columns: minmax(0, 1fr) 20rem }

aside {
  display: flex;
  flex-direction: column;
  gap: 1rem;
  height: 100dvh;
  padding: 1rem;
  overflow-y: auto;
}

main {
  position: relative;
  display: grid;
  grid-template: minmax(0, 1fr) auto / minmax(0, 1fr);
  height: 100dvh;
  overflow: clip;
}

.dusk { --window: #ffc23d }
.air { position: relative }

header {
  position: absolute;
  inset: 0.75rem 0.75rem auto;
  z-index: 1;
  display: flex;
  justify-content: space-between;
  gap: 0.5rem;
  color: #fff;
  pointer-events: none;
}

/* Snow and clouds pass behind these, so each has a dark plaque. */
h1, dl { margin: 0; padding: 0.5rem 0.9rem; border-radius: 0.8rem; background: #1f2050c0 }

h1 { align-content: center; font: italic 700 1.6rem/1 var(--font-heading) }
dl { display: flex; gap: 1.1rem; text-align: right }
dt { color: inherit; font-size: 0.7rem; letter-spacing: 0.1em; text-transform: uppercase }
dd { margin: 0; font: 700 1.35rem/1.1 var(--font-heading); white-space: nowrap }

@media (width < 62rem) {
  .page { grid-template-columns: minmax(0, 1fr) }

  /* The top of the panel shows below the sky, as a sign that there's more. */
  main { height: max(22rem, 100svh - 3.5rem) }
  aside { height: auto; min-height: 55rem }
}

@media (width < 44rem) {
  h1, dd { font-size: 1.05rem }
  h1, dl { padding: 0.35rem 0.7rem }
  main { max-height: calc(100vw + 14rem) }
  .air { margin-top: 3.5rem }
}

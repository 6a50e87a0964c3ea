main {
  position: relative;
  display: grid;
  grid-template: minmax(0, 1fr) auto / minmax(0, 1fr);
  height: 100dvh;
  overflow: clip;
}

.air { position: relative }

header {
  position: absolute;
  inset: 1.1rem 1.5rem auto;
  z-index: 1;
  display: flex;
  justify-content: space-between;
  align-items: start;
  color: #fff;
  text-shadow: 0 1px 8px #1b1f4d80;
  pointer-events: none;
}

h1 { max-width: 6em; margin: 0; font: italic 700 2.3rem/1 var(--font-heading) }
dl { display: flex; gap: 0.25rem 1.5rem; margin: 0; text-align: right }
dt { color: inherit; font-size: 0.7rem; letter-spacing: 0.1em; text-transform: uppercase }
dd { margin: 0; font: 700 1.6rem/1.1 var(--font-heading); white-space: nowrap }

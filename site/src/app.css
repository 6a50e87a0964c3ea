.page { display: grid; grid-template-columns: minmax(0, 1fr) 20rem }

aside {
  display: flex;
  flex-direction: column;
  gap: 1rem;
  height: 100dvh;
  padding: 1rem;
  overflow-y: auto;
}

main {
  position: relative;
  display: grid;
  grid-template: minmax(0, 1fr) auto / minmax(0, 1fr);
  height: 100dvh;
  overflow: clip;
}

.dusk { --window: #ffc23d }
.air { position: relative }

header {
  position: absolute;
  inset: 1.1rem 1.5rem auto;
  z-index: 1;
  display: flex;
  justify-content: space-between;
  align-items: start;
  color: #fff;
  text-shadow: 0 1px 8px #1b1f4d80;
  pointer-events: none;
}

h1 { max-width: 6em; margin: 0; font: italic 700 2.3rem/1 var(--font-heading) }

dl {
  display: flex;
  gap: 0.25rem 1.25rem;
  margin: 0;
  padding: 0.5rem 0.9rem;
  border-radius: 0.8rem;
  background: #1f2050b8;
  text-align: right;
}

dt { color: inherit; font-size: 0.7rem; letter-spacing: 0.1em; text-transform: uppercase }
dd { margin: 0; font: 700 1.35rem/1.1 var(--font-heading); white-space: nowrap }

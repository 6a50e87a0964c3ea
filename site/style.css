@import "stet/look";

@palette { color: #b8432f; gray: warm }

:root {
  --background: light-dark(#fffaf0, #221c26);
  --font-heading: "Iowan Old Style", "Palatino Linotype", Palatino, Georgia, serif;

  /* The paints of the picture, which are the same in light and dark mode. */
  --ink: #382a42;
  --cream: #fff6e0;
  --red: #d9523c;
  --teal: #2c8c8c;
  --gold: #f5bd45;
}

svg text {
  font-weight: 700;
  text-anchor: middle;
  dominant-baseline: central;
  text-rendering: geometricPrecision;
}

h2 { font: 700 1.25rem var(--font-heading) }
aside h2 { display: flex; justify-content: space-between; align-items: baseline; margin: 0 }
h2 small { font: 0.8rem var(--font-sans); color: var(--muted-foreground) }
.hint { margin: 0.15rem 0 0; color: var(--muted-foreground); font-size: 0.8rem; line-height: 1.35 }

.toasts { --toasts-inset: 1rem 1rem auto auto }

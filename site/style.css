@import "stet/look";

@palette { color: #b8432f; gray: warm }

:root {
  --background: light-dark(#fffaf0, #221c26);
  --font-heading: "Iowan Old Style", "Palatino Linotype", Palatino, Georgia, serif;

  /* The paints of the picture, which are the same in light and dark mode. */
  --ink: #382a42;
  --cream: #fff6e0;
  --red: #d9523c;
  --teal: #2c8c8c;
  --gold: #f5bd45;
}

svg text { font-weight: 700; text-anchor: middle; dominant-baseline: central }
.mobile { height: 100dvh }

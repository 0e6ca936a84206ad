@import "stet/look";

@palette { color: #f2a0ae; gray: warm }

/* The colors of the echoes, such as --fish, come from src/paint/colors.stet. */
:root {
  --font-heading: "Iowan Old Style", "Palatino Linotype", Palatino, Georgia, serif;
  --ink: #f6e9dc;
  --dim: #b9a696;
  --pink: #f7aab8;
  --night: #070605;
  --path: #ffb3c4;
}

body {
  background: var(--night);
}

main {
  position: fixed;
  inset: 0;
  overflow: hidden;
  color: var(--ink);
  background: radial-gradient(ellipse at 50% 70%, #140d08, #090806 55%, #030404);
}

#water {
  position: absolute;
  width: 100%;
  height: 100%;
  cursor: crosshair;
  touch-action: none;
  transition: translate 0.7s;
}

/* She makes room for the title. */
@media (width >= 40rem), (orientation: landscape) {
  main:has(.title) #water {
    translate: 17%;
  }
}

h1,
h2 {
  font-family: var(--font-heading);
  font-size: 1.75rem;
  font-weight: 400;
  letter-spacing: -0.01em;
}

kbd + kbd {
  margin-left: 0.15rem;
}

@media (pointer: coarse) {
  .for-keys { display: none; }
}

@media not (pointer: coarse) {
  .for-touch { display: none; }
}

@import "stet/look";

@palette { color: #f2a0ae; gray: warm }

:root {
  --font-heading: "Iowan Old Style", "Palatino Linotype", Palatino, Georgia, serif;
  --ink: #f6e9dc;
  --dim: #b9a696;
  --pink: #f7aab8;
  --night: #070605;
}

body {
  background: var(--night);
}

main {
  position: fixed;
  inset: 0;
  overflow: hidden;
  color: var(--ink);
  background: radial-gradient(ellipse at 50% 70%, #140d08, #090806 55%, #030404);
}

#water {
  position: absolute;
  width: 100%;
  height: 100%;
  cursor: crosshair;
  touch-action: none;
  transition: translate 0.7s;
}

/* She makes room for the title. */
@media (width >= 40rem), (orientation: landscape) {
  main:has(.title) #water {
    translate: 17%;
  }
}

h1,
h2 {
  font-family: var(--font-heading);
  font-size: 1.75rem;
  font-weight: 400;
  letter-spacing: -0.01em;
}

kbd + kbd {
  margin-left: 0.15rem;
}

.toasts {
  --toasts-inset: 4rem auto auto 1rem;
}

main:has(.gauge) .toasts {
  --toasts-inset: 7.5rem auto auto 1rem;
}

main:has(.gauge .unsaved) .toasts {
  --toasts-inset: 9rem auto auto 1rem;
}

/* Where there's no room for a hint beside the pause menu, it goes up out of the way. */
@media (width < 72rem) {
  main:has(.hud) dialog[open] .toasts {
    --toasts-inset: 1rem 1rem auto auto;
  }
}

/* Where there's none above it either, it goes between the menu's heading and its buttons. */
@media (height < 34rem), (height < 46rem) and (width < 48rem) {
  main:has(.hud) dialog[open] .toasts {
    --toasts-inset: 50% 1rem auto auto;
    translate: 0 -50%;
  }
}

.unsaved {
  flex-basis: 100%;
  margin: 0;
  color: var(--ink);
  font-weight: 600;
}

.toast {
  background: #14100ce0;
  font: italic 1.05rem / 1.35 var(--font-heading);
}

/* While she swims, a hint lets every press through, apart from one on its ×. */
main:has(.hud) :is(.toasts, .toast):not(dialog *) {
  pointer-events: none;
}

.toast button {
  pointer-events: auto;
  touch-action: none;
}

/* On a short screen it goes along the bottom, between the stick and the paces, if there's room. */
@media (height < 27rem) {
  main:has(.hud) .toasts.toasts:not(dialog *) {
    --toasts-inset: auto auto 0.25rem 9.75rem;
    max-width: calc(100% - 18.25rem);

    @media not (pointer: coarse) {
      max-width: calc(100% - 21rem);
    }

    @media (width < 30rem) {
      display: none;
    }
  }

  .toast {
    padding-block: 0.3rem;
    font-size: 0.9rem;
    line-height: 1.2;
  }
}

@media (pointer: coarse) {
  .for-keys { display: none; }
}

@media not (pointer: coarse) {
  .for-touch { display: none; }
}

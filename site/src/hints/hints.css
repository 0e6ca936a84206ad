.hints :global(.toast) {
  background: #14100ce0;
  font: italic 1.05rem / 1.35 var(--font-heading);
}

/* While she swims, a hint lets every press through, apart from one on its ×. */
:global(main:has(.hud)) .hints:not(:global(dialog *)),
:global(main:has(.hud)) .hints :global(.toast:not(dialog *)) {
  pointer-events: none;
}

.hints :global(.toast button) {
  pointer-events: auto;
  touch-action: none;
}

/* Its usual place is at the top left. That's below the row of figures, the strength bar if there is
   one, and the line under that if a save was refused. */
.hints {
  --hint-top: 4rem;
  --toasts-inset: var(--hint-top) auto auto 1rem;
}

:global(main:has(.gauge)) .hints {
  --hint-top: 7.5rem;
}

:global(main:has(.gauge .unsaved)) .hints {
  --hint-top: 9rem;
}

/* In a pause, the widget moves it into the menu's dialog, and it stays in that place if it fits
   beside the menu. If it doesn't, it goes up out of the way. */
@media (width < 72rem) {
  :global(main:has(.hud) dialog[open]) .hints {
    --toasts-inset: 1rem 1rem auto auto;
  }
}

/* Where there's no room above the menu either, it goes between the heading and the buttons. */
@media (height < 34rem), (height < 46rem) and (width < 48rem) {
  :global(main:has(.hud) dialog[open]) .hints {
    --toasts-inset: 50% 1rem auto auto;
    translate: 0 -50%;
  }
}

/* While she swims on a short screen, it goes along the bottom, between the stick and the paces. */
@media (height < 27rem) {
  :global(main:has(.hud)) .hints:not(:global(dialog *)) {
    /* The stick is 1.25rem from the left edge and 8.25rem wide (stick.css), and then comes a gap. */
    --stick-room: calc(1.25rem + 8.25rem + 0.25rem);

    /* The paces are 1.25rem from the right edge (hud.css). The rest is for their words and a gap. */
    --paces-room: calc(1.25rem + 7.25rem);
    --toasts-inset: auto auto 0.25rem var(--stick-room);
    max-width: calc(100% - var(--stick-room) - var(--paces-room));

    /* With a mouse, the paces also show their keys. */
    @media not (pointer: coarse) {
      --paces-room: calc(1.25rem + 10rem);
    }

    /* Here there's too little room left to read it in. */
    @media (width < 30rem) {
      display: none;
    }
  }

  .hints :global(.toast) {
    padding-block: 0.3rem;
    font-size: 0.9rem;
    line-height: 1.2;
  }
}

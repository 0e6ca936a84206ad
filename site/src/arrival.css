.arrival {
  position: absolute;
  inset: 0;
  display: grid;
  grid-template: auto minmax(11rem, 1fr) auto / minmax(0, 1fr);
  gap: 0.75rem;
  padding: 1rem 1.5rem;
  overflow-y: auto;
  background: #0d0b08;
  animation: dawn 1.4s;
}

@keyframes dawn {
  from { opacity: 0; }
}

header,
footer {
  display: flex;
  flex-wrap: wrap;
  align-items: center;
  justify-content: space-between;
  gap: 0.5rem 2rem;
}

h1 {
  margin: 0;
  font-size: 2.1rem;
  outline: none;
}

.resting p {
  margin: 0;
  color: var(--dim);
}

p b {
  color: var(--ink);
  font: 1.5rem var(--font-heading);
}

.map {
  display: grid;
  place-items: center;
  container-type: size;
}

dl {
  display: flex;
  flex-wrap: wrap;
  gap: 0.4rem 2rem;
  margin: 0;
}

dt {
  color: var(--dim);
  font-weight: 400;
}

dd {
  margin: 0;
  font: 1.5rem var(--font-heading);
}

.total dd {
  color: var(--pink);
}

/* Three of the figures double as the map's legend. */
.swum dt::before { content: "━ " / ""; color: var(--path); }
.fish dt::before { content: "◯ " / ""; color: var(--fish); }
.bumps dt::before { content: "◉ " / ""; color: #f0604f; }

@media (width < 40rem), (height < 34rem) {
  .arrival {
    padding: 0.75rem 1rem;
  }

  h1 {
    font-size: 1.6rem;
  }

  dl {
    column-gap: 1.25rem;
  }

  dd {
    font-size: 1.15rem;
  }
}

@media (width < 40rem) {
  dl {
    display: grid;
    grid-template-columns: repeat(3, 1fr);
    width: 100%;
  }

  .row,
  .row button {
    flex: auto;
  }

  .times {
    grid-template-columns: repeat(5, 1fr);
  }
}

/* On a phone held sideways the figures go beside the map, and only they may scroll. */
@media (height < 34rem) and (orientation: landscape) {
  .arrival {
    grid-template:
      "header header" auto
      "map note" auto
      "map figures" minmax(0, 1fr)
      "buttons buttons" auto / minmax(0, 1fr) 15rem;
    gap: 0 1rem;
    padding-block: 0.5rem;
  }

  header {
    grid-area: header;
    column-gap: 1rem;
  }

  .map {
    grid-area: map;
    margin-block: 0.5rem;
  }

  footer {
    display: contents;
  }

  footer > :global(p) {
    grid-area: note;
    padding-top: 0.5rem;
  }

  dl {
    grid-area: figures;
    display: grid;
    grid-template-columns: repeat(3, auto);
    align-content: safe center;
    gap: 0.25rem 0.5rem;
    overflow-y: auto;
    font-size: 0.8rem;
  }

  .times {
    grid-template-columns: repeat(5, 1fr);
  }

  .row {
    grid-area: buttons;
    justify-content: end;
  }

  .row button {
    padding-inline: 0.6rem;
  }
}

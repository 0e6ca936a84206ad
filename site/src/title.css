.title {
  position: absolute;
  inset: 0 auto 0 0;
  display: grid;
  align-content: safe center;
  gap: 1.5rem;
  width: min(33rem, 100%);
  padding: 1.5rem 4rem;
  overflow-y: auto;
  background: linear-gradient(90deg, #050404f0 55%, transparent);
}

h1 {
  font-size: 3.5rem;
  line-height: 1;
}

h1 i {
  color: var(--pink);
  font-size: 0.62em;
}

h1 i::after {
  content: "";
  display: block;
}

.lead {
  font: 1.25rem / 1.45 var(--font-heading);
}

.how {
  margin: 0;
}

.how,
small {
  color: var(--dim);
}

.voices {
  display: grid;
  grid-template-columns: 1fr 1fr;
  gap: 0.5rem;
}

.sample {
  display: flex;
  align-items: center;
  justify-content: start;
  gap: 0.7rem;
  padding: 0.55rem 0.8rem;
  border: 1px solid color-mix(in srgb, currentColor 25%, transparent);
  border-radius: 0.7rem;
  background: color-mix(in srgb, currentColor 5%, var(--night));
}

.sample:hover {
  border-color: currentColor;
}

.sample small {
  display: block;
}

.starts {
  display: grid;
  gap: 0.6rem;
}

.row {
  --gap: 0.6rem;
}

.start {
  flex: auto;
  padding: 0.75rem 1.5rem;
  font-size: 1.1rem;
}

@media (width < 40rem), (height < 34rem) {
  .title {
    gap: 1rem;
    padding: 1.25rem;
  }

  h1 {
    margin: 0;
    font-size: 2.4rem;
  }

  .lead {
    margin: 0;
    font-size: 1.05rem;
  }
}

/* On a phone the words go at the top, and leave her in view below them. */
@media (width < 40rem) {
  .title {
    grid-template-rows: auto auto auto 1fr;
    align-items: start;
    background: linear-gradient(#050404e0 30%, transparent 48% 72%, #050404e0 85%);
  }
}

/* On a phone held sideways they go in two columns, and leave her in view below the second. */
@media (height < 34rem) and (orientation: landscape) {
  .title {
    grid-template:
      "name voices" auto
      "lead voices" auto
      "starts how" 1fr / 1fr 1fr;
    align-items: start;
    gap: 0.5rem 1.5rem;
    width: min(60rem, 100%);
    padding-block: 0.75rem;
    background: linear-gradient(90deg, #050404f0 35%, transparent 55%);
  }

  h1 {
    grid-area: name;
    font-size: 2rem;
  }

  .lead { grid-area: lead; }
  .voices { grid-area: voices; }
  .how { grid-area: how; }

  .sample {
    gap: 0.4rem;
    padding: 0.4rem;
    font-size: 0.9rem;
    white-space: nowrap;
  }

  .starts {
    grid-area: starts;
    align-self: end;
  }

  .start {
    padding: 0.6rem;
  }
}

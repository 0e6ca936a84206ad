.hud {
  position: absolute;
  inset: 1rem 1.25rem;
  display: grid;
  grid-template: auto 1fr / 1fr auto 1fr;
  align-items: center;
  color: var(--dim);
  pointer-events: none;
  user-select: none;
}

/* A finger that slides here mustn't begin to scroll or zoom the page. */
button {
  pointer-events: auto;
  touch-action: none;
}

p {
  display: flex;
  align-items: center;
  gap: 0.45rem;
  margin: 0;
}

p b {
  color: var(--ink);
  font: 1.4rem var(--font-heading);
  font-variant-numeric: lining-nums tabular-nums;
}

.compass {
  display: grid;
  color: var(--pink);
  font-size: 1.25rem;
}

.buttons {
  display: flex;
  justify-self: end;
}

@media (width < 23rem) {
  .hud {
    inset-inline: 0.5rem;
  }
}

.gauge {
  --bar: var(--pink);
  grid-area: 2 / 1 / auto / -1;
  place-self: start center;
  display: grid;
  justify-items: center;
}

/* Where there's room, it keeps out of her beam. */
@media (width >= 40rem) {
  .gauge {
    justify-self: start;
    justify-items: start;
  }
}

.strength {
  color: var(--bar);
}

.strength b {
  min-width: 2.4em;
  text-align: end;
}

progress {
  width: 11rem;
}

progress::-webkit-progress-value { background: var(--bar); }
progress::-moz-progress-bar { background: var(--bar); }

.low {
  --bar: #ff5a45;
}

.low .strength b {
  color: var(--bar);
}

@media not (prefers-reduced-motion: reduce) {
  .low .strength {
    animation: throb 1s infinite;
  }
}

@keyframes throb {
  70% { opacity: 0.55; }
}

/* The needle is level with her neck, and its words are above it. */
.fish-arrow {
  position: absolute;
  flex-direction: column-reverse;
  gap: 0.1rem;
  min-width: 4.5rem;
  translate: 0 -75%;
  font-size: 0.9rem;
  font-variant-numeric: tabular-nums;
  white-space: nowrap;
  text-shadow: 0 0 4px var(--night);
  pointer-events: none;
  user-select: none;
}

.needle {
  display: grid;
  font-size: 1.75rem;
}

.paces {
  grid-area: 2 / 1 / auto / -1;
  place-self: end;
  display: grid;
  gap: 0.15rem;
}

.paces button {
  display: flex;
  align-items: center;
  gap: 0.6rem;
  padding: 0.5rem 0.7rem;
  border-radius: 0.6rem;
}

.paces button:hover,
.paces button[aria-pressed="true"] {
  color: var(--pink);
}

.paces button[aria-pressed="true"] {
  background: color-mix(in srgb, var(--pink) 13.3%, transparent);
}

.paces b {
  flex: 1;
  font-weight: 500;
}

.paces > span {
  padding: 0.3rem 0.7rem;
  font-size: 0.8rem;
}

.glow {
  position: absolute;
  inset: 0;
  background: radial-gradient(transparent 45%, var(--tint));
  opacity: 0;
  pointer-events: none;
  animation: glow 0.9s ease-out;
}

/* A catch's tint is the fish's color, which hud.stet sets. */
.bumping { --tint: #d2402f38; }

@keyframes glow {
  from { opacity: 1; }
}

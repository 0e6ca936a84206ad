.frame {
  --map-width: min(100cqw, 220cqh);
  width: var(--map-width);
  overflow: hidden;
  border-radius: 0.9rem;
}

.paper {
  position: relative;
  width: var(--map-width);
  aspect-ratio: 2.2;
  overflow: hidden;
  background: #030303;
}

.upright,
.layers,
canvas,
svg {
  position: absolute;
  inset: 0;
  width: 100%;
  height: 100%;
}

.layers {
  animation: pull-back 4s 0.9s ease-in-out forwards;
}

canvas {
  transition: opacity 0.8s;
}

/* The river runs on past the map's edge, which shows while the map is turning. */
#forest {
  box-shadow: 0 0 0 30vmax #d29d61;
}

.faded {
  opacity: 0;
}

polyline {
  fill: none;
  stroke: var(--path);
  stroke-width: 15;
  stroke-linejoin: round;
  stroke-dasharray: 1;
  animation: thread 4.5s 3s ease-in-out backwards;
}

.glow {
  stroke: #ff7f9f38;
  stroke-width: 75;
}

.start {
  fill: var(--path);
}

.bump {
  fill: #fff;
  stroke: #d2402f;
  stroke-width: 18;
}

.catch {
  fill: none;
  stroke: var(--fish);
  stroke-width: 18;
}

@keyframes pull-back {
  to { transform: none; }
}

@keyframes pull-back-upright {
  from { transform: scale(4); }
  to { transform: none; }
}

@keyframes thread {
  from { stroke-dashoffset: 1; }
}

/* In a tall window the map stands on end, with the river at the top. */
@container (aspect-ratio < 1) {
  .frame {
    --map-width: min(100cqw, 100cqh / 2.2);
    width: 100cqw;
  }

  .paper {
    aspect-ratio: 1 / 2.2;
  }

  /* The frame is wider than the map, to leave room for zooming in, but its buttons stay on the map. */
  .frame :global(.zoomable-buttons) {
    flex-direction: column;
    translate: calc((var(--map-width) - 100cqw) / 2);
  }

  .upright {
    inset: 100% auto auto 0;
    width: 220%;
    height: var(--map-width);
    transform-origin: 0 0;
    rotate: -90deg;
  }

  .layers {
    animation-name: pull-back-upright;
  }
}

@media (prefers-reduced-motion: reduce) {
  .layers,
  polyline {
    animation-duration: 0s;
    animation-delay: 0s;
  }
}

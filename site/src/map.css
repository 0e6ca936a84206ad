.frame {
  --map-width: min(100cqw, 220cqh);
  width: var(--map-width);
  overflow: hidden;
  border-radius: 0.9rem;
}

.paper {
  position: relative;
  width: var(--map-width);
  aspect-ratio: 2.2;
  background: #030303;
}

.layers,
canvas,
svg {
  position: absolute;
  inset: 0;
  width: 100%;
  height: 100%;
}

.layers {
  animation: pull-back 4s 0.9s ease-in-out forwards;
}

canvas {
  transition: opacity 0.8s;
}

.faded {
  opacity: 0;
}

polyline {
  fill: none;
  stroke: #ffb3c4;
  stroke-width: 15;
  stroke-linejoin: round;
  stroke-dasharray: 1;
  animation: thread 4.5s 3s ease-in-out backwards;
}

.glow {
  stroke: #ff7f9f38;
  stroke-width: 75;
}

.start {
  fill: #ffb3c4;
}

.bump {
  fill: #fff;
  stroke: #d2402f;
  stroke-width: 18;
}

.catch {
  fill: none;
  stroke: #7fd8ff;
  stroke-width: 18;
}

@keyframes pull-back {
  to { transform: none; }
}

@keyframes thread {
  from { stroke-dashoffset: 1; }
}

@media (prefers-reduced-motion: reduce) {
  .layers,
  polyline {
    animation-duration: 0s;
    animation-delay: 0s;
  }
}

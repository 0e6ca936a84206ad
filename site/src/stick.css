.stick {
  position: absolute;
  inset: auto auto 1.25rem 1.25rem;
  display: none;
  place-items: center;
  width: 132px;
  height: 132px;
  border: 1px solid color-mix(in srgb, var(--pink) 26.7%, transparent);
  border-radius: 50%;
  touch-action: none;
  user-select: none;
}

.stick div {
  width: 40%;
  height: 40%;
  border-radius: 50%;
  background: color-mix(in srgb, var(--pink) 33.3%, transparent);
  pointer-events: none;
}

@media (any-pointer: coarse) {
  .stick {
    display: grid;
  }
}

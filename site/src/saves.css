.unsaved {
  flex-basis: 100%;
  margin: 0;
  color: var(--ink);
  font-weight: 600;
}

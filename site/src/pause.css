/* On a short screen, only the help scrolls. */
.pause[open] {
  display: flex;
  flex-direction: column;
}

.help {
  overflow-y: auto;
}

@media (height < 27rem) {
  .pause {
    width: 34rem;
    padding-block: 1rem;
  }
}

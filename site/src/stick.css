.stick {
  position: absolute;
  inset: auto auto 1.25rem 1.25rem;
  display: none;
  place-items: center;
  width: 132px;
  height: 132px;
  border: 1px solid #f7aab844;
  border-radius: 50%;
  touch-action: none;
  user-select: none;
}

.stick div {
  width: 40%;
  height: 40%;
  border-radius: 50%;
  background: #f7aab855;
  pointer-events: none;
}

@media (any-pointer: coarse) {
  .stick {
    display: grid;
  }
}

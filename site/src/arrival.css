.arrival {
  position: absolute;
  inset: 0;
  display: grid;
  grid-template: auto minmax(11rem, 1fr) auto / minmax(0, 1fr);
  gap: 0.75rem;
  padding: 1rem 1.5rem;
  overflow-y: auto;
  background: #0d0b08;
  animation: dawn 1.4s;
}

@keyframes dawn {
  from { opacity: 0; }
}

header,
footer {
  display: flex;
  flex-wrap: wrap;
  align-items: center;
  justify-content: space-between;
  gap: 0.5rem 2rem;
}

h1 {
  margin: 0;
  font-size: 2.1rem;
  outline: none;
}

.map {
  display: grid;
  place-items: center;
  container-type: size;
}

nav {
  display: grid;
  grid-auto-columns: minmax(0, 2.6rem);
  grid-auto-flow: column;
  gap: 0.3rem;
}

/* Each room is an arched door. */
button {
  display: grid;
  place-content: center;
  height: var(--door-height);
  padding: 0.2rem 0 0;
  border: 1px solid var(--edge);
  border-radius: 1.3rem 1.3rem 4px 4px;
  background: var(--panel);
  font: bold 1.1rem/1.1 var(--font-heading);
  text-align: center;
}

button:hover {
  border-color: var(--gold);
}

button[aria-current] {
  border-color: var(--gold);
  background: color-mix(in srgb, var(--gold) 25%, transparent);
}

.stars {
  color: var(--edge);
  font: 0.6rem/1.2 var(--font-sans);
}

.won {
  color: var(--gold);
}

.mine {
  border-style: dashed;
  color: var(--gold);
}

.my-rooms {
  width: min(48rem, 100vw - 2rem);
  max-width: none;
}

header {
  display: flex;
  flex-wrap: wrap;
  align-items: center;
  gap: 0.5rem;
}

h2 {
  margin: 0 auto 0 0;
}

h2 small {
  color: var(--muted-foreground);
  font: 0.9rem var(--font-sans);
}

ul {
  display: grid;
  grid-template-columns: repeat(auto-fill, minmax(min(12rem, 45%), 1fr));
  gap: 0.75rem;
  margin: 0;
  padding: 0;
  outline: none;
  list-style: none;
}

li {
  display: grid;
  grid-template: 1fr auto / 1fr auto auto;
  align-items: center;
  margin: 0;
  padding: 0.5rem 0.5rem 0.25rem;
  border: 1px solid var(--edge);
  border-radius: var(--radius);
  background: var(--panel);
}

li:hover,
li:has([aria-current]) {
  border-color: var(--gold);
}

li :global(.stars) {
  font-size: 1rem;
}

.open {
  display: grid;
  grid-column: 1 / -1;
  align-self: start;
  gap: 0.4rem;
  padding: 0;
  background: none;
  font: 1.05rem/1.2 var(--font-heading);
  text-align: start;
  white-space: normal;
  overflow-wrap: anywhere;
}

canvas {
  width: 100%;
  border-radius: 4px;
}

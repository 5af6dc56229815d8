.help {
  width: min(48rem, 100vw - 2rem);
  max-width: none;
}

header {
  display: flex;
  flex-wrap: nowrap;
  align-items: center;
  justify-content: space-between;
  gap: 1rem;
}

.pages {
  display: flex;
  flex-wrap: wrap;
  gap: 0 2rem;
}

section {
  flex: 1 1 14rem;
}

section:first-child {
  flex: 2 1 20rem;
}

h3 {
  margin: 0.8rem 0 0.4rem;
  color: var(--gold);
  font: bold 1.15rem var(--font-heading);
}

li,
p {
  margin-block: 0.4rem;
}

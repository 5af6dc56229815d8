.goals {
  display: grid;
  gap: 0.3rem;
  margin: 0;
  padding: 0;
  list-style: none;
}

li {
  display: flex;
  align-items: center;
  gap: 0.5rem;
  margin: 0;
  color: var(--muted-foreground);
}

li :global(svg) {
  width: 1.25rem;
  height: 1.25rem;
}

.won {
  color: inherit;
}

.won :global(svg) {
  color: var(--gold);
  fill: currentColor;
}

.challenge {
  margin: 0;
  padding: 0.6rem 0.7rem;
  border: 1px solid var(--gold);
  border-radius: var(--radius);
  background: color-mix(in srgb, var(--gold) 14%, transparent);
  color: var(--gold);
  line-height: 1.3;
}

/* An upright phone has just one line for this. */
@media (orientation: portrait) and (max-width: 44rem) {
  .challenge {
    padding: 0;
    border: 0;
    background: none;
    font-size: 0.8rem;
    line-height: var(--notice-line);
    text-align: center;
  }
}

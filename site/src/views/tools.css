.tools {
  display: grid;
  grid-template-columns: 1fr 1fr;
  gap: 0.5rem;
}

.tools button {
  --color: #f4ead8;
  border: 1px solid var(--edge);
  border-radius: var(--radius);
  background: var(--panel);
}

.tools button:hover {
  border-color: var(--color);
}

.tools button[aria-pressed="true"] {
  border-color: var(--color);
  box-shadow: 0 0 0 1px var(--color);
  background: color-mix(in srgb, var(--color) 15%, transparent);
}

.tools .sack-seed {
  --color: var(--seed);
}

.tools .sack-mouse {
  --color: var(--mouse);
}

.sack {
  display: grid;
  grid-column: 1 / -1;
  grid-template-columns: auto 1fr auto;
  align-items: center;
  gap: 0.5rem 0.7rem;
  padding: 0.6rem 0.8rem 0.75rem;
  text-align: start;
}

.sack :global(svg) {
  width: 1.8rem;
  height: 1.8rem;
  color: var(--color);
}

.name {
  display: grid;
  line-height: 1.25;
}

.left strong {
  color: var(--color);
  font-size: 1.4rem;
  font-variant-numeric: tabular-nums;
}

.pips {
  display: flex;
  grid-column: 1 / -1;
  gap: 2px;
}

.pips i {
  flex: 1;
  height: 5px;
  border-radius: 2px;
  background: var(--color);
}

.pips .used {
  opacity: 0.18;
}

@media (orientation: portrait) and (max-width: 60rem), (width < 34rem) {
  .tools {
    grid-template-columns: 1fr 1fr 3rem 3rem;
  }

  .tools button {
    height: var(--button-height);
  }

  .sack {
    grid-column: auto;
    grid-template-columns: auto auto;
    justify-content: center;
    padding: 0 0.4rem;
  }

  :global(.link-notice) ~ .tools {
    grid-template-columns: repeat(4, 2.75rem);
    gap: 0.25rem;
  }

  :global(.link-notice) ~ .tools .sack {
    grid-template-columns: auto;
    place-items: center;
    align-content: center;
    gap: 0;
    padding: 0;
    font-size: 0.7rem;
  }

  :global(.link-notice) ~ .tools .sack :global(svg) {
    width: 1.4rem;
    height: 1.4rem;
  }

  :global(.link-notice) ~ .tools .left strong {
    font-size: 0.85rem;
  }

  .name,
  .pips,
  .word {
    display: none;
  }
}

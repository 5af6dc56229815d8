.palette {
  display: grid;
  grid-template-columns: repeat(4, minmax(0, 1fr));
  gap: 0.35rem;
}

.palette button {
  display: grid;
  place-items: center;
  gap: 0.2rem;
  padding: 0.3rem 0 0.2rem;
  border: 1px solid var(--edge);
  border-radius: var(--radius);
  background: var(--panel);
  font-size: 0.75rem;
  line-height: 1.2;
  text-align: center;
}

.palette button:enabled:hover {
  border-color: var(--gold);
}

.palette button[aria-pressed="true"] {
  border-color: var(--gold);
  box-shadow: 0 0 0 1px var(--gold);
  background: color-mix(in srgb, var(--gold) 20%, transparent);
}

canvas {
  width: 2.4rem;
  border-radius: 5px;
}

.palette .facing {
  height: 2.25rem;
  padding: 0;
}

.facing :global(svg) {
  rotate: calc(var(--facing, 0deg) + var(--board-turn, 0deg));
}

.facing-east {
  --facing: 90deg;
}

.facing-south {
  --facing: 180deg;
}

.facing-west {
  --facing: 270deg;
}

.settings {
  display: grid;
  gap: 0.25rem;
}

label {
  display: grid;
  grid-template-columns: 2.75rem minmax(0, 1fr);
  align-items: center;
  gap: 0.5rem;
}

label > :global(*) {
  grid-column: auto;
  width: 100%;
}

.settings small:empty {
  display: none;
}

.stock {
  grid-template-columns: 2.75rem minmax(0, 1fr) 1.6rem;
  min-height: 1.9rem;
}

.stock-seed {
  --color: var(--seed);
}

.stock-mouse {
  --color: var(--mouse);
}

.stock strong {
  color: var(--color);
  font-size: 1.2rem;
  font-variant-numeric: tabular-nums;
  text-align: end;
}

/* With little height to spare, the tools go by their pictures alone. */
@media (orientation: portrait) and (max-width: 60rem), (width < 34rem), (max-height: 32rem) {
  .palette {
    grid-template-columns: repeat(8, minmax(0, 1fr));
    gap: var(--palette-gap);
  }

  .palette button,
  .palette .facing {
    height: var(--small-button-height);
    padding: 0;
  }

  canvas {
    width: min(1.9rem, 90%);
  }

  .palette .word {
    display: none;
  }
}

@media (orientation: landscape) and (max-height: 32rem) and (width >= 34rem) {
  .palette {
    grid-template-columns: repeat(6, minmax(0, 1fr));
  }
}

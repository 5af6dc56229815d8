.link-notice {
  display: flex;
  flex-wrap: wrap;
  gap: 0.5rem;
  padding: 0.6rem 0.7rem;
  border: 1px solid var(--friend);
  border-radius: var(--radius);
  background: color-mix(in srgb, var(--friend) 14%, transparent);
  --friend: #a9c7ee;
}

p {
  width: 100%;
  margin: 0;
  line-height: 1.3;
}

strong {
  color: var(--gold);
}

button {
  flex: auto;
  border: 1px solid color-mix(in srgb, var(--friend) 60%, transparent);
}

@media (orientation: portrait) and (max-width: 44rem) {
  .link-notice {
    gap: var(--notice-gap);
    padding: var(--notice-gap) 0.375rem;
  }

  p {
    font-size: 0.8rem;
    line-height: var(--notice-line);
  }

  button {
    height: var(--notice-button-height);
    min-height: 0;
    padding-inline: 0.25rem;
  }
}

/* A friend's room and trails have three buttons, which have to share one row. */
@media (orientation: portrait) and (max-width: 26rem) {
  .link-notice:has(button:nth-of-type(3)) button {
    font-size: 0.8rem;
  }
}

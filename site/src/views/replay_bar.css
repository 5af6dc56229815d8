.bar {
  display: flex;
  align-items: center;
  container-type: inline-size;
  flex-wrap: wrap;
  gap: 0.25rem 0.75rem;
}

.track {
  position: relative;
  display: flex;
  flex: 1;
}

.track :global(input) {
  width: 100%;
}

.crash {
  position: absolute;
  top: -0.5rem;
  width: 0.45rem;
  height: 0.45rem;
  background: #ff8a7a;
  translate: -50%;
  rotate: 45deg;
}

.time {
  min-width: 2.8rem;
  text-align: end;
  font-variant-numeric: tabular-nums;
}

/* The bar may be narrow in a wide window, as on a phone that's on its side. */
@container (max-width: 28rem) {
  .track {
    flex-basis: calc(100% - 7.5rem);
  }
}

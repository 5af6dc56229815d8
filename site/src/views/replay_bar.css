.bar {
  display: flex;
  align-items: center;
  gap: 0.75rem;
}

.track {
  position: relative;
  display: flex;
  flex: 1;
}

.track input {
  width: 100%;
}

.crash {
  position: absolute;
  top: -0.5rem;
  width: 0.45rem;
  height: 0.45rem;
  background: #ff8a7a;
  translate: -50%;
  rotate: 45deg;
}

.time {
  min-width: 2.8rem;
  text-align: end;
  font-variant-numeric: tabular-nums;
}

@media (max-width: 30rem) {
  .bar {
    flex-wrap: wrap;
    gap: 0.25rem 0.5rem;
  }

  .track {
    flex-basis: calc(100% - 7.5rem);
  }
}

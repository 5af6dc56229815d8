.board {
  position: relative;
  aspect-ratio: 8 / 5;
  border-radius: 6px;
  box-shadow: 0 0 0 2px #6b4f35, 0 18px 50px rgb(0 0 0 / 0.5);
}

canvas {
  position: absolute;
  inset: 0;
  width: 100%;
  height: 100%;
  border-radius: inherit;
}

.action {
  cursor: crosshair;
  touch-action: none;
}

.grabbing {
  cursor: grab;
}

.watching {
  cursor: pointer;
  touch-action: auto;
}

/* The drawing follows the board's shape, so this is all that it takes to turn the palace. */
@media (max-width: 44rem) and (orientation: portrait) {
  .board {
    justify-self: center;
    width: min(100%, max(100svh - var(--around-board), 16rem) * 5 / 8);
    aspect-ratio: 5 / 8;
  }

  /* Scrolling to the board brings back the header too. */
  .action {
    scroll-margin-top: var(--around-board);
  }
}

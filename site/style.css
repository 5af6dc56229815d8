@import "stet/look";

@palette { color: #e0b04f; gray: warm }

:root {
  --font-heading: "Iowan Old Style", "Palatino Linotype", Palatino, Georgia, "Liberation Serif", serif;
  --font-size: 15px;
  --radius: 8px;
  --gold: #ecc468;
  --seed: #ffd84d;
  --mouse: #ff9ecb;
  --panel: rgb(255 240 220 / 0.06);
  --edge: rgb(255 230 190 / 0.18);

  /* On an upright phone, `--around-board` is added up from these. */
  --door-height: 2.7rem;
  --button-height: 3rem;
  --small-button-height: 2.25rem;
  --palette-gap: 0.25rem;

  /* Otherwise the board would shift whenever a scroll bar came or went. */
  overflow-y: scroll;
}

body {
  min-height: 100dvh;
  background: radial-gradient(120% 90% at 40% 0%, #35223c, #17101e) fixed #17101e;
}

/* The page is as wide as it can be while the whole board fits in the window. */
.page {
  --page-side: 1.5rem;
  max-width: calc(max(56rem, (100dvh - 10.5rem) * 1.6 + 20rem) + 2 * var(--page-side));
  margin: auto;
  padding: 0 var(--page-side) 1rem;
  background: none;
  --card: #2c1f35;
  --popover: #2c1f35;
  --secondary: #3f2e4a;
  --accent: #4a3757;
  --muted: #3f2e4a;
  --muted-foreground: #c4b6c9;
}

.page > header {
  display: flex;
  align-items: center;
  gap: 0.5rem;
  padding: 1rem 0;
}

h1 {
  margin: 0 auto 0 0;
  color: var(--gold);
  font-size: 1.9rem;
  white-space: nowrap;
}

h1 small {
  color: inherit;
  font-size: 0.7em;
  font-style: italic;
  font-weight: normal;
}

h2 {
  font-family: var(--font-heading);
  font-size: 1.5rem;
  overflow-wrap: anywhere;
}

/* A message may have a room's name in it, which needn't have a space. */
.toast {
  overflow-wrap: anywhere;
}

main {
  display: grid;
  grid-template-columns: minmax(0, 1fr) clamp(14rem, 40%, 18.5rem);
  gap: 1.5rem;
}

/* This keeps the first room from flashing by on the way to a made one. */
.returning {
  visibility: hidden;
}

.room-actions {
  --gap: 0.375rem;
}

.room-actions > button {
  flex: auto;
  padding-inline: 0.5rem;
}

.room-actions > p {
  margin: 0;
  color: var(--muted-foreground);
  font-size: 0.9rem;
}

.stage {
  display: grid;
  grid-template-columns: minmax(0, 1fr);
  align-content: start;
  gap: 0.9rem;
}

.go {
  width: 100%;
  min-height: var(--button-height);
  font-size: 1.05rem;
}

.main-buttons {
  display: flex;
  flex-wrap: wrap;
  gap: 0.375rem;
}

.main-buttons > button {
  flex: auto;
  min-height: var(--button-height);
}

.main-buttons .go {
  flex: 99;
  padding-inline: 0.5rem;
}

.controls {
  display: grid;
  gap: 0.75rem;
}

/* A tall or narrow screen has one column, and the controls stay in reach while it's scrolled. */
@media (orientation: portrait) and (max-width: 60rem), (width < 34rem) {
  .page {
    --page-side: 1rem;
  }

  h1 {
    font-size: min(1.9rem, 6.2vw);
  }

  .page > header {
    flex-wrap: wrap;
    gap: 0.4rem 0;
    padding-block: 0.6rem;
  }

  .page > header nav {
    order: 1;
    gap: 0.2rem;
    width: 100%;
  }

  main {
    --column-gap: 0.75rem;
    grid-template-columns: minmax(0, 1fr);
    gap: var(--column-gap);
  }

  .stage,
  main aside {
    display: contents;
  }

  aside > *,
  .under-board {
    order: 2;
  }

  aside > hgroup {
    order: -1;
  }

  aside > .controls {
    position: sticky;
    inset-block: 0;
    z-index: 1;
    order: 1;
    gap: 0.5rem;
    margin-inline: -1rem;
    padding: 0.5rem 1rem;
    background: #17101e;
  }

  .controls .main-buttons {
    flex-wrap: nowrap;
    order: 1;
  }

  /* The tools and the main button share a row, to make way for the notice. */
  .controls:has(.link-notice):has(.tools) {
    grid-template-columns: auto 1fr;
  }

  .controls :is(.challenge, .link-notice) {
    grid-column: 1 / -1;
  }

  .controls:has(.link-notice):has(.tools) .go {
    padding: 0 0.25rem;
    font-size: 0.9rem;
    white-space: normal;
  }

  .controls:has(.link-notice):has(.tools) .build-switch {
    padding: 0 0.6rem;
  }

  .controls:has(.link-notice):has(.tools) :is(.go svg, .build-switch span) {
    display: none;
  }
}

/* A drag on the board can't scroll, so an upright phone has all of it on the first screen, between
   the header and the controls. `--around-board` is the height that it leaves for those two. It's
   added up from the sizes that they're drawn with, so changing a size here or on :root changes
   both. A new row, or words that take another line, have to be added to the sums by hand. */
@media (orientation: portrait) and (max-width: 44rem) {
  .page {
    --board-turn: 90deg;
    --board-frame: 0.125rem;
    --header-gap: 0.125rem;
    --row-gap: 0.375rem;
    --notice-line: 1rem;
    --notice-gap: 0.25rem;
    --notice-button-height: 2rem;

    /* The header is the title's row and the doors. Each row of the controls has a gap above it,
       and the last has one below as well. */
    --for-header: calc(
      2 * var(--header-gap) + var(--small-button-height) + var(--door-height) + var(--row-gap)
    );
    --for-edges: calc(var(--board-frame) + var(--row-gap));
    --for-record: 0rem;
    --for-notice: 0rem;
    --for-buttons: calc(2 * (var(--row-gap) + var(--button-height)));

    /* This is left empty below the controls, and nothing depends on just how much it is. */
    --spare: 0.425rem;

    /* The smallest phone is 40rem tall, and its board has to be 23.75rem, which is 380 px. That
       limits the sum, and app.tests fails if it pushes a control off the screen. */
    --around-board: min(
      var(--for-header) + var(--for-edges) + var(--for-record) + var(--for-notice) +
        var(--for-buttons) + var(--spare),
      40rem - 23.75rem
    );
  }

  /* A friend's record takes one line. */
  .page:has(.challenge) {
    --for-record: calc(var(--row-gap) + var(--notice-line));
    --spare: 0.55rem;
  }

  /* A notice is a box with two lines and a row of buttons. The tools then share the main button's
     row, and there's enough to spare for a third line. */
  .page:has(.link-notice) {
    --notice-box: calc(2 * (var(--notice-gap) + 0.0625rem)); /* Its padding and its border. */
    --notice-inside: calc(2 * var(--notice-line) + var(--notice-gap) + var(--notice-button-height));
    --for-notice: calc(var(--row-gap) + var(--notice-box) + var(--notice-inside));
    --for-buttons: calc(var(--row-gap) + var(--button-height));
    --spare: 1.3rem;
  }

  /* The workshop has two rows of palette and a small main button, and a notice of one line. */
  .page:has(.palette) {
    --notice-inside: var(--notice-line);
    --for-buttons: calc(2 * var(--row-gap) + 3 * var(--small-button-height) + var(--palette-gap));
  }

  .page:has(.palette):has(.challenge) {
    --spare: 1.05rem;
  }

  .page:has(.palette) .go {
    height: var(--small-button-height);
    min-height: 0;
  }

  .page > header {
    gap: var(--header-gap) 0;
    padding-block: var(--header-gap) var(--row-gap);
  }

  .page > header > button {
    height: var(--small-button-height);
    min-height: 0;
  }

  aside > hgroup {
    order: 2;
  }

  aside:has(.receipt) > hgroup {
    order: 3;
  }

  /* The margins take back the column's gap, all but enough to clear the board's frame. */
  aside > .controls {
    gap: var(--row-gap);
    margin-block: calc(var(--board-frame) - var(--column-gap)) calc(-1 * var(--row-gap));
    padding-block: var(--row-gap);
  }

  /* With both a friend's record and their trails, the workshop is over `--around-board`'s limit,
     so its gaps shrink until it fits. */
  .controls:has(.challenge):has(.link-notice):has(.palette) {
    gap: 0.125rem;
    padding-bottom: 0.125rem;
  }
}

/* A phone on its side has little height, so the board is sized by that alone. */
@media (orientation: landscape) and (max-height: 32rem) and (width >= 34rem) {
  h1 {
    font-size: 1.4rem;
  }

  .page > header {
    gap: 0.25rem;
    padding-block: 0.5rem;
  }

  .page > header nav {
    gap: 0.125rem;
  }

  main {
    grid-template-columns: minmax(0, calc((100svh - 1rem) * 1.6)) minmax(14rem, 1fr);
    gap: 1rem;
  }
}

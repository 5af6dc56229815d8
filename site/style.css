@import "stet/look";

@palette { color: #e0b04f; gray: warm }

:root {
  --font-heading: "Iowan Old Style", "Palatino Linotype", Palatino, Georgia, "Liberation Serif", serif;
  --font-size: 15px;
  --radius: 8px;
  --gold: #ecc468;
  --seed: #ffd84d;
  --mouse: #ff9ecb;
  --panel: rgb(255 240 220 / 0.06);
  --edge: rgb(255 230 190 / 0.18);

  /* Otherwise the board would shift whenever a scroll bar came or went. */
  overflow-y: scroll;
}

body {
  min-height: 100dvh;
  background: radial-gradient(120% 90% at 40% 0%, #35223c, #17101e) fixed #17101e;
}

/* The page is as wide as it can be while the whole board fits in the window. */
.page {
  --page-side: 1.5rem;
  max-width: calc(max(56rem, (100dvh - 10.5rem) * 1.6 + 20rem) + 2 * var(--page-side));
  margin: auto;
  padding: 0 var(--page-side) 1rem;
  background: none;
  --card: #2c1f35;
  --popover: #2c1f35;
  --secondary: #3f2e4a;
  --accent: #4a3757;
  --muted: #3f2e4a;
  --muted-foreground: #c4b6c9;
}

.page > header {
  display: flex;
  align-items: center;
  gap: 0.5rem;
  padding: 1rem 0;
}

h1 {
  margin: 0 auto 0 0;
  color: var(--gold);
  font-size: 1.9rem;
  white-space: nowrap;
}

h1 small {
  color: inherit;
  font-size: 0.7em;
  font-style: italic;
  font-weight: normal;
}

h2 {
  font-family: var(--font-heading);
  font-size: 1.5rem;
  overflow-wrap: anywhere;
}

/* A message may have a room's name in it, which needn't have a space. */
.toast {
  overflow-wrap: anywhere;
}

main {
  display: grid;
  grid-template-columns: minmax(0, 1fr) clamp(14rem, 40%, 18.5rem);
  gap: 1.5rem;
}

/* This keeps the first room from flashing by on the way to a made one. */
.returning {
  visibility: hidden;
}

.room-actions {
  --gap: 0.375rem;
}

.room-actions > button {
  flex: auto;
  padding-inline: 0.5rem;
}

.room-actions > p {
  margin: 0;
  color: var(--muted-foreground);
  font-size: 0.9rem;
}

.stage {
  display: grid;
  grid-template-columns: minmax(0, 1fr);
  align-content: start;
  gap: 0.9rem;
}

.go {
  width: 100%;
  min-height: 3rem;
  font-size: 1.05rem;
}

.main-buttons {
  display: flex;
  flex-wrap: wrap;
  gap: 0.375rem;
}

.main-buttons > button {
  flex: auto;
  min-height: 3rem;
}

.main-buttons .go {
  flex: 99;
  padding-inline: 0.5rem;
}

.controls {
  display: grid;
  gap: 0.75rem;
}

/* A tall or narrow screen has one column, and the controls stay in reach while it's scrolled. */
@media (orientation: portrait) and (max-width: 60rem), (width < 34rem) {
  .page {
    --page-side: 1rem;
  }

  h1 {
    font-size: min(1.9rem, 6.2vw);
  }

  .page > header {
    flex-wrap: wrap;
    gap: 0.4rem 0;
    padding-block: 0.6rem;
  }

  .page > header nav {
    order: 1;
    gap: 0.2rem;
    width: 100%;
  }

  main {
    grid-template-columns: minmax(0, 1fr);
    gap: 0.75rem;
  }

  .stage,
  main aside {
    display: contents;
  }

  aside > *,
  .under-board {
    order: 2;
  }

  aside > hgroup {
    order: -1;
  }

  aside > .controls {
    position: sticky;
    inset-block: 0;
    z-index: 1;
    order: 1;
    gap: 0.5rem;
    margin-inline: -1rem;
    padding: 0.5rem 1rem;
    background: #17101e;
  }

  .controls .main-buttons {
    flex-wrap: nowrap;
    order: 1;
  }

  /* The tools and the main button share a row, to make way for the notice. */
  .controls:has(.link-notice):has(.tools) {
    grid-template-columns: auto 1fr;
  }

  .controls :is(.challenge, .link-notice) {
    grid-column: 1 / -1;
  }

  .controls:has(.link-notice):has(.tools) .go {
    padding: 0 0.25rem;
    font-size: 0.9rem;
    white-space: normal;
  }

  .controls:has(.link-notice):has(.tools) .build-switch {
    padding: 0 0.6rem;
  }

  .controls:has(.link-notice):has(.tools) :is(.go svg, .build-switch span) {
    display: none;
  }
}

/* A drag on the board can't scroll, so an upright phone has all of it on the first screen, between
   the header and the controls. `--around-board` is the height that those two need. */
@media (orientation: portrait) and (max-width: 44rem) {
  .page {
    --around-board: 13.25rem;
    --board-turn: 90deg;
  }

  .page:has(.link-notice) {
    --around-board: 16rem;
  }

  .page:has(.palette) {
    --around-board: 14.25rem;
  }

  .page:has(.palette):has(.link-notice) {
    --around-board: 16.25rem;
  }

  .page:has(.challenge) {
    --around-board: 14.75rem;
  }

  .page:has(.challenge):has(.link-notice, .palette) {
    --around-board: 16.25rem;
  }

  .page:has(.palette) .go {
    height: 2.25rem;
    min-height: 0;
  }

  .page > header {
    gap: 0.125rem 0;
    padding-block: 0.125rem 0.375rem;
  }

  .page > header > button {
    height: 2.25rem;
    min-height: 0;
  }

  aside > hgroup {
    order: 2;
  }

  aside:has(.receipt) > hgroup {
    order: 3;
  }

  aside > .controls {
    gap: 0.375rem;
    margin-block: -0.625rem -0.375rem;
    padding-block: 0.375rem;
  }

  /* The workshop has no line to spare for both a friend's record and their trails. */
  .controls:has(.challenge):has(.link-notice):has(.palette) {
    gap: 0.125rem;
    padding-bottom: 0.125rem;
  }
}

/* A phone on its side has little height, so the board is sized by that alone. */
@media (orientation: landscape) and (max-height: 32rem) and (width >= 34rem) {
  h1 {
    font-size: 1.4rem;
  }

  .page > header {
    gap: 0.25rem;
    padding-block: 0.5rem;
  }

  .page > header nav {
    gap: 0.125rem;
  }

  main {
    grid-template-columns: minmax(0, calc((100svh - 1rem) * 1.6)) minmax(14rem, 1fr);
    gap: 1rem;
  }
}

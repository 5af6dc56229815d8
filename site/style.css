@import "stet/look";

@palette { color: #e0b04f; gray: warm }

:root {
  --font-heading: "Iowan Old Style", "Palatino Linotype", Palatino, Georgia, "Liberation Serif", serif;
  --radius: 8px;
  --gold: #ecc468;
  --seed: #ffd84d;
  --mouse: #ff9ecb;
  --panel: rgb(255 240 220 / 0.06);
  --edge: rgb(255 230 190 / 0.18);
}

body {
  min-height: 100dvh;
  background: radial-gradient(120% 90% at 40% 0%, #35223c, #17101e) fixed #17101e;
}

/* The page is as wide as it can be while the whole board fits in the window. */
.page {
  box-sizing: content-box;
  max-width: max(56rem, (100dvh - 10.5rem) * 1.6 + 20rem);
  margin: auto;
  padding: 0 1.5rem 1rem;
  background: none;
}

.page > header {
  display: flex;
  flex-wrap: wrap;
  align-items: center;
  gap: 0.5rem 1rem;
  padding: 1rem 0;
}

h1 {
  margin: 0 auto 0 0;
  color: var(--gold);
  font-size: 1.9rem;
  white-space: nowrap;
}

h1 small {
  color: inherit;
  font-size: 0.7em;
  font-style: italic;
  font-weight: normal;
}

h2 {
  font-family: var(--font-heading);
  font-size: 1.5rem;
}

main {
  display: grid;
  grid-template-columns: minmax(0, 1fr) 18.5rem;
  gap: 1.5rem;
}

.stage {
  display: grid;
  align-content: start;
  gap: 0.9rem;
}

.go {
  width: 100%;
  min-height: 3rem;
  font-size: 1.05rem;
}

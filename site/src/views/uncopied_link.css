/* It's the link that scrolls when there's little height, so that Close stays in view. */
.uncopied {
  display: flex;
  flex-direction: column;
  gap: 0.5rem;
  width: min(36rem, 100vw - 2rem);
  max-width: none;
  max-height: calc(100dvh - 2rem);
}

header {
  display: flex;
  flex-wrap: nowrap;
  align-items: center;
  justify-content: space-between;
  gap: 1rem;
}

header,
p,
textarea {
  margin: 0;
}

textarea {
  width: 100%;
  min-height: 2.5rem;
  max-height: none;
  word-break: break-all;
  resize: none;
}

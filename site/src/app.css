main {
  display: grid;
  height: 100dvh;
  color: var(--chalk);
}

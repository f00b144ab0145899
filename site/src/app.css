main {
  display: grid;
  grid-template: auto minmax(16rem, 1fr) auto / minmax(0, 1fr);
  height: 100dvh;
  background: var(--night);
  color: var(--chalk);
}

main.in-title {
  grid-template: minmax(0, 1fr) / 27rem minmax(0, 1fr);
}

main.in-finished {
  display: block;
  height: auto;
  min-height: 100dvh;
}

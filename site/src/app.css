main {
  display: grid;
  grid-template: auto minmax(16rem, 1fr) auto / minmax(0, 1fr);
  height: 100dvh;
  background: var(--night);
  color: var(--chalk);
}

main.in-title {
  grid-template: minmax(0, 1fr) / 27rem minmax(0, 1fr);
}

main.in-finished {
  display: block;
  height: auto;
  min-height: 100dvh;
}

/* On a narrow screen the cards wrap and scroll, under a stadium that stays in view. */
@media (max-width: 60rem) {
  main {
    grid-template-rows: auto min(54vw, 42dvh) minmax(0, 1fr);
  }

  main.in-title {
    grid-template: min(58vw, 42dvh) auto / minmax(0, 1fr);
    height: auto;
    min-height: 100dvh;
  }
}

/* On a short phone, the cards get the room that they need, and the stadium has the rest. */
@media (max-width: 31rem) and (max-height: 52rem) {
  main:not(.in-title) { grid-template-rows: auto minmax(9rem, 1fr) minmax(0, max-content) }
}

/* So they do on a phone that's held sideways. */
@media (40rem <= width <= 60rem) and (max-height: 31rem) {
  main:not(.in-title) { grid-template-rows: auto minmax(4rem, 1fr) minmax(0, max-content) }
}

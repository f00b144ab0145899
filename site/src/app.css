/* The page's layouts. Only this file says which windows get which.

   wide       A desktop. The cards are side by side, under the timetable and the stadium.
   narrow     A tablet, or any phone. The cards wrap and scroll, and there's no timetable.
   upright    A narrow layout, for a phone that's held upright.
   short      An upright layout, for a phone such as 390 by 700.
   sideways   A narrow layout, for a phone that's held sideways. The cards are side by side again.

   A sheet's plain rules are for the wide layout. The others are names on <main>, which a sheet asks
   for as in `@container upright (width > 0)`. The width is there because a query has to test
   something. */

main {
  display: grid;
  grid-template: auto minmax(16rem, 1fr) auto / minmax(0, 1fr);
  height: 100dvh;
  background: var(--night);
  color: var(--chalk);
}

main.in-title {
  grid-template: minmax(0, 1fr) / 27rem minmax(0, 1fr);
}

main.in-finished {
  display: block;
  height: auto;
  min-height: 100dvh;
}

/* The stadium stays in view while the cards scroll. */
@media (max-width: 60rem) {
  main {
    container: narrow / inline-size;
    grid-template-rows: auto min(54vw, 42dvh) minmax(0, 1fr);
  }

  main.in-title {
    grid-template: min(58vw, 42dvh) auto / minmax(0, 1fr);
    height: auto;
    min-height: 100dvh;
  }
}

@media (max-width: 31rem) {
  main { container-name: narrow upright }

  /* The cards get the room that they need, and the stadium has the rest. */
  @media (max-height: 52rem) {
    main { container-name: narrow upright short }
    main:not(.in-title) { grid-template-rows: auto minmax(9rem, 1fr) minmax(0, max-content) }
  }
}

/* So they do here, where the stadium may be smaller still. */
@media (40rem <= width <= 60rem) and (max-height: 31rem) {
  main { container-name: narrow sideways }
  main:not(.in-title) { grid-template-rows: auto minmax(4rem, 1fr) minmax(0, max-content) }
}

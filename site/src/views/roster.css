ul { display: grid; gap: var(--row-gap, 2px); margin: 0; padding: 0; list-style: none }

li {
  display: grid;
  grid-template-columns: min(4.7rem, 42%) minmax(0, 1fr);
  align-items: center;
  margin: 0;
}

.station-lane small { color: var(--dim); font-size: 0.65rem; line-height: 1.2; white-space: nowrap }

.entrant { grid-template-rows: 100%; height: var(--row-height, 1.75rem); color: var(--dim) }
.entrant.is-due { color: var(--chalk) }
.entrant.is-chosen { border-radius: 4px; outline: 1.5px solid var(--event); outline-offset: 1px }
.who { position: relative; display: grid; line-height: 1.1 }
.name { display: flex; align-items: center; gap: 0.2rem; font-size: var(--name-size, 0.85rem); font-weight: 600 }
.sparkle { width: 0.85rem; height: 0.85rem; color: var(--gold); fill: var(--gold) }

.chooser {
  min-height: 0;
  margin: 0 -2px;
  padding: 0 2px;
  border-radius: 3px;
  background: none;
  color: inherit;
  font: inherit;
  opacity: 1;
  cursor: default;
  touch-action: manipulation;
}

/* A name is small for a finger, so the dots under it take a tap too. */
.chooser::after { content: ""; position: absolute; inset: 0 }
.chooser:not([aria-disabled="true"]) { text-decoration: underline dotted var(--dim); cursor: pointer }
.chooser[aria-pressed="true"] { background: var(--event); color: var(--night); text-decoration: none }

.progress { display: flex; align-items: center; gap: 0.3rem; height: 0.7rem; color: var(--dim); font-size: 0.68rem }
.dots { display: flex; gap: 2px }
i { width: 6px; height: 6px; border: 1px solid var(--dim); border-radius: 50% }
i.is-taken { background: var(--dim) }
i.at-peak { border-color: var(--gold); background: var(--gold) }

.athlete-lane { position: relative }
.entrant:not(.is-due) :not(.is-away) > :global(.lane), .is-away :global(.lane g) { opacity: 0.4 }

/* It ends just short of the line that marks the present, which is 15% of the way along a lane. */
.countdown {
  position: absolute;
  right: calc(85% + 3px);
  bottom: -2px;
  padding: 0 2px;
  border-radius: 3px;
  background: var(--alarm);
  color: var(--night);
  font-size: 0.72rem;
  font-weight: 700;
  line-height: 1.05;
  white-space: nowrap;
  pointer-events: none;
}

.errand {
  position: absolute;
  top: -2px;
  bottom: -2px;
  min-height: 0;
  padding: 0 1px;
  border: 1px solid var(--dim);
  border-radius: 6px;
  background: var(--panel);
  color: var(--chalk);
  font-size: 0.68rem;
  font-weight: 600;
  line-height: 1;
  text-align: center;
  white-space: normal;
  cursor: pointer;
}

.errand:not([hidden]) { display: flex; align-items: center; justify-content: center; gap: 2px }
.errand:hover { background: var(--chalk); color: var(--night) }

/* However narrow the lane is, the two together stop short of the present. */
.errand.warm { right: 0; width: min(4.4rem, 44%) }
.errand.fetch { right: min(4.5rem, 45%); width: min(3.3rem, 37%) }

kbd {
  min-width: 0;
  padding: 1px;
  border: 0;
  border-radius: 2px;
  background: var(--dim);
  box-shadow: none;
  color: var(--night);
  font-size: 0.68rem;
  font-weight: 700;
  line-height: 1;
}

.standing { font-size: 0.75rem; line-height: 1 }
.has-withdrawn { color: var(--alarm) }

/* Five cards abreast on a phone have only just room for a name, a lane and its two buttons. */
@container (max-width: 9.25rem) {
  li { grid-template-columns: 3.3rem minmax(0, 1fr) }
  .optional { display: none }
  .name { gap: 0; font-size: 0.72rem }
  .sparkle { width: 0.6rem; height: 0.6rem }
  .progress { gap: 2px; font-size: 0.62rem }
  .errand { padding: 0; border-radius: 4px; font-size: 0.6rem }
  .errand.warm { width: 42% }
  .errand.fetch { right: 42%; width: 39.5% }

  /* A countdown would cover half of it. */
  .entrant:has(.countdown) .best { visibility: hidden }
}

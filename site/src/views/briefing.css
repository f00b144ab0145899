/* It sits high, with a clear backdrop, so that the cards which it describes can be seen. */
.briefing {
  width: min(44rem, 100vw - 1.5rem);
  max-width: none;
  margin-top: clamp(0.75rem, 50dvh - 19rem, 12rem);
  border: 1px solid var(--panel-edge);
  background: var(--panel);
  color: var(--chalk);
}

.briefing::backdrop { background: #0d152633; backdrop-filter: none }

h2 { margin: 0; font-size: 1.5rem }

ul {
  display: grid;
  grid-template-columns: repeat(auto-fit, minmax(16rem, 1fr));
  gap: 1rem 1.5rem;
  margin: 1rem 0 1.25rem;
  padding: 0;
}

li { display: flex; gap: 0.7rem; margin: 0 }
.tip-icon { flex: none; width: 1.4rem; height: 1.4rem; color: var(--gold) }
p { margin: 0; color: var(--dim); line-height: 1.4 }
strong { color: var(--chalk) }

/* There's room for the longest outlook, so that picking another doesn't move the buttons. */
.weather { display: flex; align-items: start; gap: 1rem; margin-top: 0.75rem; padding-bottom: 0.75rem; border-bottom: 1px solid var(--panel-edge) }
.weather p { flex: 1; min-height: 4lh; color: var(--chalk) }

footer { display: flex; flex-wrap: wrap; gap: 0.5rem; justify-content: end }
.segmented { margin-inline-end: auto }

@container upright (width > 0) {
  .briefing { margin-top: 0.75rem }
  ul { gap: 0.75rem }
  .weather { flex-wrap: wrap; gap: 0.4rem }
  .segmented { flex-basis: 100% }
  .segmented button { flex: 1 }

  /* With the weather to pick, it needs smaller words and gaps to fit. */
  .briefing:has(.weather) {
    padding: 0.75rem;
    font-size: 0.8rem;

    h2 { font-size: 1.05rem }
    ul { gap: 0.5rem; margin: 0.5rem 0 0.6rem }
    p { line-height: 1.3 }
    .weather { margin-top: 0.5rem; padding-bottom: 0.5rem }
    .weather p { min-height: 5lh }
  }
}

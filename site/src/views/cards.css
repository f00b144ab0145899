.cards {
  display: grid;
  grid-auto-columns: minmax(0, 22rem);
  grid-auto-flow: column;
  justify-content: center;
  gap: 0.5rem;
  padding: 0.5rem;
}

.station {
  container-type: inline-size;
  display: flex;
  flex-direction: column;
  gap: 0.35rem;
  padding: 0.4rem 0.5rem;
  border-top: 3px solid var(--event);
  border-radius: 4px 4px var(--radius) var(--radius);
  background: var(--panel);
  font-variant-numeric: tabular-nums;
}

header { display: flex; align-items: baseline; justify-content: space-between }
h2 { margin: 0; color: var(--event); font-size: 1rem }
header small { color: var(--dim); font-size: 0.75rem }

/* It has room for a note of two lines, and grows for a longer one, such as a win that three share. */
.call {
  display: grid;
  grid-template-columns: minmax(0, 1fr);
  align-content: center;
  align-items: center;
  gap: 0 0.5rem;
  min-height: 3.1rem;
  padding: 0 0.5rem;
  border: 1.5px solid var(--mood-edge);
  border-radius: 8px;
  background: var(--mood-fill);
  color: var(--mood-text);
  text-align: start;
  line-height: 1.1;
  opacity: 1;
  cursor: pointer;
  touch-action: manipulation;
}

.call[aria-disabled="true"] { cursor: not-allowed }
.call:not([aria-disabled="true"]):hover { filter: brightness(1.12) }
.call.is-go { box-shadow: 0 0 16px #ffcb3d77 }
.call strong, .call small { color: inherit; white-space: normal }
.call strong { font-size: 0.98rem }
.call small { margin: 0; font-size: 0.72rem }

/* The number goes before the button's first column, so that it leaves no gap when it's hidden. */
kbd {
  grid-area: 1 / auto / span 2 / 1;
  min-width: 1.3rem;
  padding: 0.1rem 0;
  border: 1px solid;
  border-radius: 4px;
  background: none;
  color: inherit;
  font-size: 0.8rem;
  text-align: center;
}

/* A card gives up its number and its letters together, wherever --keys is none. */
.station :global(kbd) { display: var(--keys, block) }

/* How the cards are arranged goes by the layouts in app.css. */

@container narrow (width > 0) {
  .cards {
    grid-template-columns: repeat(auto-fit, minmax(10rem, 1fr));
    grid-auto-flow: row;
    align-content: start;
    gap: 0.3rem;
    padding: 0.3rem;
    overflow-y: auto;
  }

  .station { gap: 0.2rem; padding: 0.15rem 0.35rem 0.25rem }
}

@container upright (width > 0) {
  .cards { --keys: none }

  /* A fifth card takes a whole row, with its runners beside its button. */
  .station:nth-of-type(5) {
    display: grid;
    grid-column: 1 / -1;
    grid-template: auto 1fr / repeat(2, minmax(0, 1fr));
    grid-auto-flow: column;
    align-items: start;
    column-gap: 1rem;
  }

  .station:nth-of-type(5) > :global(ul) { grid-row: span 2 }

  @container short (width > 0) {
    .cards:has(.station:nth-of-type(5)) { container: packed / inline-size; gap: 0.2rem; padding-block: 0.2rem }
  }
}

@container sideways (width > 0) {
  .cards {
    container: packed / inline-size;
    grid-template-columns: none;
    grid-auto-flow: column;
    gap: 2px;
    padding: 2px;
  }

  .station { padding-inline: 3px }
}

/* What's in a card goes by the room that it has. Cards that are short of height are packed. */

@container packed (width > 0) {
  .station {
    --row-height: 1.5rem;
    --row-gap: 1px;
    --name-size: 0.78rem;
    row-gap: 0.1rem;
    padding-block: 0.1rem;
  }

  header, h2 { line-height: 1 }
  h2 { font-size: 0.9rem }
  .call { min-height: 2.75rem }
  .call small { line-height: 1.05 }
}

/* A slim card needs all its width for the words. */
@container (max-width: 13rem) {
  .station > :global(*) { --keys: none }
  .call { padding: 0 0.4rem }
  .call strong { font-size: 0.9rem }
}

/* The slimmest are five abreast on a phone. roster.css fits their rows to the same width. */
@container (max-width: 9.25rem) {
  h2 { font-size: 0.76rem }
  header small { font-size: 0.62rem }
  .call { padding: 0 3px }
  .call strong { font-size: 0.76rem }

  /* At 667 pixels across, a note about a measurer takes three lines. */
  @container (max-width: 8.4rem) {
    .call { min-height: 3.4rem }
  }
}

.event { --row-background: transparent; margin-top: 1.75rem; break-inside: avoid; font-variant-numeric: tabular-nums }
header { display: flex; flex-wrap: wrap; align-items: baseline; justify-content: space-between; gap: 0 1rem; margin-bottom: 0.4rem }
h3 { margin: 0; font-size: 1.2rem }
header p { margin: 0; color: #8a3324; font-style: italic }
.tie { margin: 0.4rem 0 0; color: #555d70; font-size: 0.85rem }

.place { display: inline-grid; place-items: center; width: 1.5rem; height: 1.5rem; border-radius: 50%; font-weight: 700 }
.place-1 { background: #ffcb3d }
.place-2 { background: #ccd2da }
.place-3 { background: #e3ab7c }

.mark { margin-left: -0.35rem; padding: 0.15rem 0.35rem; border-radius: 4px }
.mark.at-peak { background: #ffeab0 }
small { color: #2a6496 }
.withdrew { color: #8a3324 }
.is-made { color: #1c6b3c; font-weight: 600 }

/* On a phone each row is a card, and the verdict gets a line of its own. */
.event :global(.verdict-cell) { grid-column: 1 / -1; flex-basis: 100% }

@media (min-width: 50rem) {
  .event :global(.place-cell) { width: 4rem }
  .event :global(.name-cell) { width: 12rem }
  .event :global(.mark-cell) { width: 6.4rem }
}

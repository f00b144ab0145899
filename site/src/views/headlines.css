.headline {
  fill: var(--chalk);
  stroke: var(--night);
  stroke-width: 5;
  stroke-linejoin: round;
  paint-order: stroke;
  font-size: 21px;
  font-style: italic;
  font-weight: 700;
  text-anchor: middle;
  pointer-events: none;
}

.headline.triumph-tone { fill: var(--gold); font-size: 28px }
.headline.poor-tone { fill: var(--ice) }

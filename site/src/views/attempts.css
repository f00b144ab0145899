.danger-area {
  fill: var(--event);
  fill-opacity: 0.07;
  stroke: var(--event);
  stroke-opacity: 0.45;
  stroke-dasharray: 4 4;
  stroke-linejoin: round;
}

.danger-area.is-closed {
  fill: url(#closed);
  fill-opacity: 1;
  stroke: var(--alarm);
  stroke-opacity: 1;
  stroke-width: 2;
  stroke-dasharray: none;
}

.hatch { fill: var(--alarm); opacity: 0.55 }
.hatch.faint { fill: #3d0d12; opacity: 0.35 }

polyline { fill: none; stroke-linecap: round }
.way { stroke: var(--chalk); stroke-opacity: 0.6; stroke-width: 2; stroke-dasharray: 0.1 7 }
.tape { stroke: var(--gold); stroke-width: 1.2; stroke-dasharray: 9 2 }
.trail { stroke: var(--chalk); stroke-opacity: 0.55; stroke-width: 1.5 }
.wire { stroke: var(--chalk) }
.ball { fill: #20242e; stroke: var(--chalk); stroke-width: 1.3 }
.javelin { stroke: #fff6d6; stroke-width: 2.2; stroke-linecap: round }
.shadow { fill: #000; opacity: 0.35 }
.dent { fill: #a58a4e }
.ring { fill: none; stroke: var(--event); stroke-width: 2.5 }

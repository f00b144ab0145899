.paints { position: absolute; width: 0; height: 0 }

.lane {
  display: block;
  width: 100%;
  height: 1.3rem;
  border-radius: 4px;
  background: var(--night);
}

.lane.thin { height: 0.6rem; border-radius: 3px }
.present { stroke: var(--chalk); stroke-width: 2; vector-effect: non-scaling-stroke }
.present.outline { stroke: var(--night); stroke-width: 4 }
.peak { fill: var(--gold) }
.cold { fill: var(--ice); opacity: 0.75 }
.taken { fill: var(--alarm) }
.gun { fill: #19c95c }
.gust-shade { fill: #27224a; opacity: 0.55 }
.gust-streak { fill: none; stroke: var(--gust); stroke-width: 0.7 }
.storm-shade { fill: var(--storm); opacity: 0.62 }
.storm-bolt { fill: var(--chalk); opacity: 0.6 }

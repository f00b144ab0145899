svg {
  position: absolute;
  inset: 0;
  width: 100%;
  height: 100%;
  overflow: visible;
}

.terraces { fill: #1a2440 }
.shirt-0 { fill: #d9584b }
.shirt-1 { fill: #4d7fd1 }
.shirt-2 { fill: #e2c05a }
.shirt-3 { fill: #d9dde6 }
.shirt-4 { fill: #54a889 }
.face-0 { fill: #e9bd98 }
.face-1 { fill: #b47b50 }
.face-2 { fill: #7a4a2e }

.apron { fill: #1f4a3a; stroke: #3a4a72; stroke-width: 5 }
.tartan { fill: #b4513a }
.grass { fill: #2f7447 }
.grass-stripe { fill: #347c4d }

.paint { fill: none; stroke: var(--chalk); stroke-opacity: 0.55; stroke-width: 1 }
.paint.faint { stroke-opacity: 0.2 }
.finish, .board { fill: none; stroke: var(--chalk); stroke-width: 3.5 }
.lane-number, .distance { fill: var(--chalk); font-size: 9px; font-weight: 700; text-anchor: middle }
.distance { opacity: 0.45 }

.run-up { fill: #cb6a4c; fill-opacity: 0.82; stroke: var(--chalk); stroke-opacity: 0.5 }
.concrete { fill: #b9bec6; stroke: var(--chalk); stroke-width: 1.5 }
.netting { fill: none; stroke: #13221c; stroke-width: 3.5; stroke-dasharray: 2 1.5 }
.bed { fill: #274b9c }
.bed-top { fill: #4374d9 }
.bar { stroke: var(--chalk); stroke-width: 2 }
.upright { fill: #e04848 }
.sand { fill: #e8d29a; stroke: var(--chalk); stroke-opacity: 0.7 }

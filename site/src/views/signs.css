text { font-weight: 700; text-anchor: middle }

.sign { cursor: not-allowed }
.sign.can-press { cursor: pointer }
.sign rect { fill: var(--mood-fill); stroke: var(--mood-edge); stroke-width: 1.5 }
.sign circle { fill: var(--event); stroke: var(--night); stroke-width: 1.5 }
.sign text { fill: var(--mood-text); font-size: 13px }
.sign text.key { fill: var(--night) }

.spotlight { fill: #ff625722; stroke: var(--alarm); stroke-width: 2.5; pointer-events: none }

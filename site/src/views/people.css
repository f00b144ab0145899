.person { --skin: #dba87e }
.skin-0 { --skin: #f0c8a4 }
.skin-1 { --skin: #c98f5e }
.skin-2 { --skin: #8d5a38 }

.shadow { fill: #000; opacity: 0.3 }
.limbs { fill: none; stroke: var(--skin); stroke-width: 2.3; stroke-linecap: round }
.head { fill: var(--skin) }
.hair { fill: #2a1c16 }
.vest { fill: var(--event); stroke: #10203055; stroke-width: 0.6 }
.blazer { fill: #141c33; stroke: var(--chalk); stroke-width: 0.6 }
.official :global(.limbs) { stroke: #e8e8e8 }

.staff { fill: none; stroke: var(--chalk); stroke-width: 1.5; stroke-linecap: round }
.colors { fill: #2ef2ff; stroke: var(--night); stroke-width: 1.5; stroke-linejoin: round }
.emblem { fill: var(--night) }

.glow { fill: none; stroke-width: 2 }
.glow.is-peak { fill: #ffcb3d66; stroke: var(--gold) }
.glow.is-cooling { stroke: var(--ice); stroke-opacity: 0.5 }
.glow.is-cold { fill: #8fd0ff66; stroke: var(--ice) }

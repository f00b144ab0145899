.flag { pointer-events: none }
.pole { stroke: var(--chalk); stroke-width: 2; stroke-linecap: round }
.cloth { fill: var(--gust); stroke: var(--night); stroke-width: 1; stroke-linejoin: round }

/* It reaches under the announcer's screen, as the stands do, and comes and goes slowly. */
.gloom {
  position: absolute;
  inset: 0 -16rem 0 0;
  overflow: hidden;
  background: #0b0d24a0;
  opacity: 0;
  transition: opacity 1s;
  pointer-events: none;
}

.gloom.is-on { opacity: 1 }

.rain {
  position: absolute;
  inset: -180px -10% 0;
  background:
    radial-gradient(1px 10px, #cfe4ff99, transparent) 0 0 / 31px 60px,
    radial-gradient(1px 7px, #cfe4ff77, transparent) 9px 20px / 47px 90px,
    radial-gradient(1px 8px, #cfe4ff66, transparent) 20px 11px / 59px 45px;
  transform: skewX(12deg) translateY(0);
  animation: fall 0.7s linear infinite;
}

.rain.is-still { animation-play-state: paused }

@keyframes fall {
  to { transform: skewX(12deg) translateY(180px) }
}

@media (prefers-reduced-motion) {
  .rain { animation: none }
}

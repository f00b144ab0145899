.arena {
  position: relative;
  container-type: size;
  overflow: hidden;
  user-select: none;
}

.stadium { position: absolute; inset: 0 }

@container (min-aspect-ratio: 2.2) and (width > 31rem) {
  .stadium.beside-screen { right: 15.75rem }
}

svg {
  position: absolute;
  inset: 0;
  width: 100%;
  height: 100%;
  overflow: visible;
  will-change: transform;
}

/* Someone who walks over a sign mustn't take a click that's meant for it. */
.passing { pointer-events: none }

.arena {
  position: relative;
  min-height: 0;
  overflow: hidden;
  user-select: none;
}

svg {
  position: absolute;
  inset: 0;
  width: 100%;
  height: 100%;
  overflow: visible;
  will-change: transform;
}

.star { flex: none; width: 1em; height: 1em; opacity: 0.4 }
.star.is-earned { fill: var(--star, var(--gold)); color: var(--star, var(--gold)); opacity: 1 }

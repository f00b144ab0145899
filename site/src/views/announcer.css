aside {
  position: absolute;
  inset: 0.5rem 0.5rem 0.25rem auto;
  width: 15rem;
  padding: 0.6rem 0.75rem;
  overflow: hidden;
  border: 1px solid var(--panel-edge);
  border-radius: var(--radius);
  background: #0a1020;
}

aside::after {
  content: "";
  position: absolute;
  inset: auto 0 0;
  height: 3rem;
  background: linear-gradient(transparent, #0a1020);
}

/* Where the arena has no room for it, it's only read aloud. The news still floats over the field as
   headlines, and a race's result shows in the top bar. arena.css has the opposite query. */
@container (max-aspect-ratio: 2.2) or (width <= 31rem) {
  aside { clip-path: inset(50%) }
}

h2 { margin: 0; color: var(--dim); font-size: 0.7rem; letter-spacing: 0.12em; text-transform: uppercase }
ol { margin: 0; padding: 0; list-style: none }
li { margin: 0.5rem 0 0; animation: arrive 0.35s ease-out }
small { color: var(--event); font-size: 0.7rem; font-weight: 700 }
time { color: var(--dim); font-weight: 400 }
p { margin: 0; font-size: 0.82rem; line-height: 1.3 }
.welcome { margin-top: 0.5rem; color: var(--dim) }
.triumph-tone p { color: var(--gold); font-weight: 600 }
.poor-tone p { color: var(--dim) }

/* Over a sideways phone's cards, it has room for little more than the latest line. */
@container (height < 11rem) {
  aside { inset-block: 2px; padding-block: 0 }
  aside::after { height: 0.75rem }
  h2 { height: 0; overflow: hidden }
  li { margin-top: 0.2rem; line-height: 1 }
}

@keyframes arrive {
  from { opacity: 0; translate: 0 -0.5rem }
}

@media (prefers-reduced-motion) {
  li { animation: none }
}

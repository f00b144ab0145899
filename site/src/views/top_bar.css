header {
  display: flex;
  align-items: center;
  gap: 1rem;
  padding: 0.4rem 0.6rem 0.4rem 1rem;
  font-variant-numeric: tabular-nums;
  white-space: nowrap;
}

h1 { margin: 0; font-size: 1.1rem; font-style: italic; text-transform: uppercase }
p { margin: 0 }

.clock { display: flex; align-items: baseline; gap: 0.5rem; min-width: 9.5rem }
.clock strong { font-size: 1.5rem }
.clock small, .to-come { color: var(--dim); font-size: 0.85rem }
.clock.is-late, .clock.is-late small { color: var(--alarm) }
.to-come { min-width: 7rem; text-align: end }

.timetable {
  position: relative;
  flex: 1;
  height: 6px;
  margin: 1.1rem 0 0;
  padding: 0;
  border-radius: 3px;
  background: linear-gradient(var(--chalk) 0 0) no-repeat var(--panel-edge);
  list-style: none;
}

li {
  position: absolute;
  bottom: 0;
  margin: 0;
  padding: 0 0.35rem 0.5rem;
  border-right: 2px solid var(--dim);
  font-size: 0.75rem;
  translate: -100%;
}

li.close { border-color: var(--alarm) }
time { color: var(--dim) }

@media (max-width: 60rem) {
  header { gap: 0.5rem; padding-block: 0.1rem }
  h1, .timetable { display: none }
  .clock { flex: 1; min-width: 0 }
  .clock strong { font-size: 1.25rem }
  .to-come { min-width: 0 }
}

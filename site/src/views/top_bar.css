header {
  position: relative;
  display: flex;
  align-items: center;
  gap: 1rem;
  padding: 0.4rem 0.6rem 0.4rem 1rem;
  font-variant-numeric: tabular-nums;
  white-space: nowrap;
}

h1 { margin: 0; font-size: 1.1rem; font-style: italic; text-transform: uppercase }
p { margin: 0 }

.clock { display: flex; align-items: baseline; gap: 0.5rem; min-width: 9.5rem }
.clock strong { font-size: 1.5rem }
.clock small, .to-come { color: var(--dim); font-size: 0.85rem }
.clock.is-late, .clock.is-late small { color: var(--alarm) }
.to-come { min-width: 7rem; text-align: end }

/* It hangs over the stands, clear of the signs, and moves nothing. */
.race-result {
  position: absolute;
  top: 100%;
  left: 50%;
  z-index: 1;
  padding: 0.2rem 0.75rem;
  border-radius: 0 0 8px 8px;
  background: var(--chalk);
  color: var(--night);
  line-height: 1.15;
  translate: -50%;
}

.timetable {
  position: relative;
  flex: 1;
  height: 6px;
  margin: 1.1rem 0 0;
  padding: 0;
  border-radius: 3px;
  background: linear-gradient(var(--chalk) 0 0) no-repeat var(--panel-edge);
  list-style: none;
}

li {
  position: absolute;
  bottom: 0;
  margin: 0;
  padding: 0 0.35rem 0.5rem;
  border-right: 2px solid var(--dim);
  font-size: 0.75rem;
  translate: -100%;
}

li.close { border-color: var(--alarm) }
time { color: var(--dim) }

/* The storm is a stretch of the bar. Its words go below, clear of the races'. */
.timetable:has(.storm) { margin-top: 0.2rem }
li.storm { top: -1px; bottom: -1px; padding: 0; border: 1px solid var(--gust); border-radius: 2px; background: #6d3fd1bb; translate: none }
.storm span { position: absolute; top: 100%; left: 50%; color: var(--gust); line-height: 1.3; translate: -50% }

@container narrow (width > 0) {
  header { gap: 0.5rem; padding-block: 0.1rem }
  h1, .timetable { display: none }
  .clock { flex: 1; min-width: 0 }
  .clock strong { font-size: 1.25rem }
  .to-come { min-width: 0 }

  /* The stadium is too small to be covered, so a result goes in the bar. */
  .race-result {
    position: static;
    padding: 0.1rem 0.4rem;
    border-radius: 6px;
    font-size: 0.8rem;
    line-height: 1.1;
    white-space: normal;
    translate: none;
  }

  header:has(.race-result) :is(.clock, .to-come) { min-width: max-content }

  /* There's no room for the timetable, but a storm still shows on a bare strip of it. */
  .timetable:has(.storm) { display: block; position: absolute; inset: auto 0 0; height: 3px }
  li:not(.storm), .storm span { display: none }
}

/* On an upright phone, the counts make way for a result while it shows. */
@container upright (width > 0) {
  header:has(.race-result) :is(.clock small, .to-come) { display: none }
}

.results { display: grid; grid-template-columns: minmax(0, 1fr); gap: 1.25rem; max-width: 68rem; margin: auto; padding: 2rem 1rem }

header { display: flex; flex-wrap: wrap; align-items: end; justify-content: space-between; gap: 1rem; outline: none }
hgroup p { margin: 0; color: var(--dim) }
h1 { margin: 0; font-size: clamp(1.6rem, 5vw, 2.3rem); font-style: italic; font-weight: 800; text-transform: uppercase }
nav { display: flex; flex-wrap: wrap; gap: 0.5rem }
ul { margin: 0; padding: 0; list-style: none }

.goals { display: grid; grid-template-columns: repeat(auto-fit, minmax(15rem, 1fr)); gap: 0.6rem }

.goals li {
  display: grid;
  grid-template-columns: auto 1fr;
  align-items: center;
  column-gap: 0.8rem;
  margin: 0;
  padding: 0.8rem 1rem;
  border: 1px solid var(--panel-edge);
  border-radius: var(--radius);
  background: var(--panel);
  color: var(--dim);
}

.goals li.is-met { border-color: var(--gold) }
.goals strong { color: var(--chalk) }
.medal { display: flex; grid-row: span 2; font-size: 2.2rem }

.sheet { --paper: #fbf8f0; --background: var(--paper); padding: clamp(1rem, 3vw, 2rem); border-radius: 4px; background: var(--paper); color: #1b2233 }
h2 { margin: 0; padding-bottom: 0.5rem; border-bottom: 3px double; font-size: 1.5rem; text-transform: uppercase }

.thanks p { margin: 1rem 0 0.5rem }
.thanks ul { display: flex; flex-wrap: wrap; gap: 0.35rem }
.thanks li { margin: 0; padding: 0.15rem 0.6rem; border-radius: 1rem; background: #ffeab0; font-size: 0.82rem }
.legend { margin: 1.5rem 0 0; color: #555d70; font-size: 0.82rem }

@media print {
  .results { padding: 0; background: white; color: black }
  nav, .goals { display: none }
  hgroup p { color: inherit }
  .sheet { padding: 0; background: none; font-size: 0.8rem; print-color-adjust: exact }
}

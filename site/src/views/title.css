.title {
  display: flex;
  flex-direction: column;
  justify-content: safe center;
  gap: 1rem;
  padding: 2rem 2.25rem;
  overflow-y: auto;
}

h1 {
  margin: 0 0 0.25rem;
  font-size: 2.9rem;
  font-style: italic;
  font-weight: 800;
  line-height: 1;
  text-transform: uppercase;
}

h1 span { display: block; color: var(--gold) }

p { margin: 0; color: var(--dim); font-size: 1.05rem; line-height: 1.5 }
p strong { color: var(--chalk) }

nav { display: grid; gap: 0.6rem; margin-top: 0.75rem }

.meet {
  display: grid;
  justify-content: stretch;
  gap: 0;
  padding: 0.5rem 1rem;
  border: 1px solid var(--panel-edge);
  border-radius: var(--radius);
  background: var(--panel);
  text-align: start;
  cursor: pointer;
}

.meet:hover { border-color: var(--gold) }
.meet strong { font-size: 1.1rem }
.meet small { color: var(--dim); font-size: 0.8rem }
.record { display: flex; flex-wrap: wrap; justify-content: space-between; gap: 0 0.5rem; margin-top: 0.15rem }
.record > span { display: flex; align-items: center; gap: 0.3rem }
.stars { display: flex; gap: 1px; font-size: 1rem }
.meet.is-suggested { --star: var(--night); background: var(--gold); color: var(--night) }
.meet.is-suggested small { color: inherit }

@container narrow (width > 0) {
  .title { order: 1; justify-content: start; gap: 0.7rem; padding: 1.25rem }
  h1 { font-size: 2.1rem }
  p { font-size: 0.95rem }
}

@container short (width > 0) {
  .title { gap: 0.4rem; padding-block: 0.75rem }
  h1 { margin: 0; font-size: 1.8rem }
  p { font-size: 0.9rem; line-height: 1.3 }
  nav { gap: 0.4rem; margin-top: 0.25rem }
  .meet { padding-block: 0.35rem }
}

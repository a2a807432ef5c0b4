.debate-cards {
  display: grid;
  grid-template-columns: repeat(auto-fill, minmax(min(100%, 26rem), 1fr));
  gap: 1rem;
  padding: 0;
  list-style: none;
}

.debate-card { position: relative; display: flex; flex-direction: column; gap: .5rem; margin: 0 }
.debate-card:hover { border-color: var(--primary) }
.debate-card h2 { font: 700 1.3rem/1.3 var(--font-heading) }
.debate-card h2 a { color: inherit; text-decoration: none }

/* The link covers its whole card. */
.debate-card h2 a::after { content: ""; position: absolute; inset: 0 }

.debate-card small { flex: 1; margin-bottom: .5rem }
.now { display: flex; align-items: center; gap: .5rem; padding: .5rem .75rem; border-radius: var(--radius); background: var(--tint); color: var(--ink); font-weight: 600 }
.now.yours { background: var(--ink); color: var(--background) }

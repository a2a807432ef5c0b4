.debate-cards {
  display: grid;
  grid-template-columns: repeat(auto-fill, minmax(min(100%, 26rem), 1fr));
  gap: 1rem;
  padding: 0;
  list-style: none;
}

.debate-card { position: relative; display: flex; flex-direction: column; gap: .5rem; margin: 0 }
.debate-card:hover { border-color: var(--primary) }
.debate-card h2 { font-size: 1.3rem; line-height: 1.3 }
.debate-card h2 a { color: inherit; text-decoration: none }

/* The link covers its whole card. */
.debate-card h2 a::after { content: ""; position: absolute; inset: 0 }

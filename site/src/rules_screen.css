.levels { display: flex; flex-direction: column-reverse; gap: .4rem; margin: 0; padding: 0; list-style: none }
.levels li { margin: 0; padding: .75rem 1rem; border: 1px solid color-mix(in srgb, var(--ink) 35%, transparent); border-radius: .6rem; background: var(--tint) }
.levels li:nth-child(2) { margin-inline: 1rem }
.levels li:nth-child(3) { margin-inline: 2rem }
.levels b { display: block; color: var(--ink) }

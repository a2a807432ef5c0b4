.minutes { list-style: none }
.minutes li { display: flex; margin: 0 }
.minutes .day { padding-block: .5rem }
time { flex: 0 0 5rem; color: var(--muted-foreground); font-variant-numeric: tabular-nums }
time, .minutes p { padding-block: .3rem }
.minutes p { flex: 1 0 9rem }

/* The levels close up when the pile is too deep for the screen. */
.level { flex: 0 1 1.25rem; border-inline-start: 3px solid var(--warning-mark) }

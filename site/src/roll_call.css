.side-uphold, .side-for { --side: var(--success-mark) }
.side-overturn { --side: var(--appeal) }
.side-against { --side: var(--destructive) }
.side-abstain { --side: var(--input) }
.side-missing { --side: color-mix(in srgb, var(--foreground) 14%, transparent) }

.benches { display: flex; gap: 2px; overflow: hidden; border-radius: .3rem }
.seat { flex: 1; height: .8rem; background: var(--side) }

.roll-call { display: grid; grid-template-columns: max-content 1fr; gap: .2rem .75rem; align-items: start; margin: 0; font-size: .875rem }
.roll-call dt { display: flex; align-items: center; gap: .4rem; margin: 0; color: var(--foreground); font-size: inherit }
.roll-call dt::before { content: ""; width: .65rem; height: .65rem; border-radius: 50%; background: var(--side) }
.roll-call b { margin-inline-start: auto; padding-inline-start: .75rem }
.roll-call dd { margin: 0; color: var(--muted-foreground) }

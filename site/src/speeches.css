.speech { display: grid; gap: .9rem }
.speech > * { margin-block: 0 }
.speech h3 { margin: 0; font-size: 1rem; line-height: 1.2 }
.struck { border-style: dashed; background: none; box-shadow: none }

del {
  background: none;
  color: var(--muted-foreground);
  text-decoration-color: color-mix(in srgb, var(--destructive) 60%, transparent);
}

.settled { display: grid; gap: .6rem; padding-top: .9rem; border-top: 1px solid var(--border) }

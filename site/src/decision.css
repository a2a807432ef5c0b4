.decision {
  padding: .8rem 1.25rem;
  border-inline-start: .4rem solid;
  border-radius: var(--radius);
  font: 700 1.6rem/1.25 var(--font-heading);
}

.decision.success { background: var(--success-soft); color: var(--success) }
.decision.danger { background: var(--destructive-soft); color: var(--destructive) }
.decision.undecided { background: var(--secondary); color: var(--muted-foreground) }

.badge { font-size: .875rem; font-weight: 600; white-space: normal }

header { align-items: start }
hgroup { flex: 1 1 28rem }
.background { max-width: 46rem; margin-top: .5rem; color: var(--foreground); white-space: pre-line }

.chamber, aside, .record { display: grid; grid-template-columns: minmax(0, 1fr); gap: 1.75rem; align-items: start }

.chamber { margin-top: 1.75rem }

@media (min-width: 56rem) {
  .chamber { grid-template-columns: minmax(0, 1fr) 24rem; gap: 2.5rem }
  .record { order: -1 }
}

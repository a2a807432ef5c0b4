.turn {
  display: flex;
  flex-wrap: wrap;
  align-items: center;
  gap: .5rem 1rem;
  padding: .8rem 1.25rem;
  border: 1px solid color-mix(in srgb, var(--ink) 30%, transparent);
  border-radius: var(--radius);
  background: var(--tint);
  color: var(--ink);
}

.turn.yours { background: var(--ink); color: var(--background) }
.turn > div { flex: 1 1 12rem }
.turn > :global(svg) { width: 1.6rem; height: 1.6rem }
.turn h2 { color: inherit; font: 700 1.4rem/1.25 var(--font-heading) }

/* It stays in view while someone reads a long debate. */
@media screen and (min-width: 56rem) {
  .turn { position: sticky; top: calc(var(--look-bars) + .5rem); z-index: 1 }
}

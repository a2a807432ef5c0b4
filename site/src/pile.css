.pile { display: grid; margin: 0; padding: 0; list-style: none }

/* A suspended matter is tucked under the one above it. */
.pile > li {
  margin: 0 .6rem;
  overflow: hidden;
  border: 1px solid color-mix(in srgb, var(--ink) 35%, transparent);
  border-top: 0;
  border-radius: 0 0 .6rem .6rem;
  background: var(--tint);
  box-shadow: inset 0 .5rem .5rem -.5rem #0004;
}

.pile > li > header { display: flex; align-items: baseline; justify-content: space-between; gap: .5rem; padding: .7rem 1rem 0; color: var(--ink) }
.pile > li > div { --gap: .6rem; padding: .3rem 1rem .8rem }
h3 { margin: 0; color: inherit; font-size: 1rem }
.sheet-status { font-size: .7rem; font-weight: 600; letter-spacing: .06em; text-transform: uppercase; white-space: nowrap }

.pile > li[aria-current] { margin: 0; border: 2px solid var(--ink); border-radius: .6rem; background: var(--card); box-shadow: none }
.pile > li[aria-current] > header { padding-block: .5rem .6rem; background: var(--ink); color: var(--background) }
.pile > li[aria-current] > div { padding-block: .9rem 1rem }

@import "stet/look";

/* The green of a chamber's benches. */
@palette { color: #1f5c47; gray: warm }

:root {
  --font-heading: "Iowan Old Style", Charter, Georgia, "Liberation Serif", serif;
  --font-size: 15px;
  --appeal: light-dark(#63409c, #c3a9f0);
  --closure: light-dark(#8f2f5e, #f0a3c8);
  --motion: light-dark(#1d4f91, #9cc3f5);
}

main, dialog { overflow-wrap: anywhere }
main :is(p, h2, h4), .statement p { margin-block: 0 }
h1 { font-size: clamp(1.6rem, 4vw, 2.2rem); line-height: 1.15 }

.brand { font-family: var(--font-heading); font-size: 1.25rem }
.me { display: flex; align-items: center; gap: .5rem; color: inherit; line-height: 1.2; text-decoration: none }
.me .wide-only { max-width: min(16rem, 15vw); overflow: hidden; text-overflow: ellipsis; white-space: nowrap }
.me small { display: block; color: var(--muted-foreground); text-transform: capitalize }
.short-form { max-width: 28rem }

/* A long name wraps, so that it doesn't push a table's other columns out of sight. */
.name-cell { min-width: 8rem; overflow-wrap: anywhere; white-space: normal }

/* A link to part of a screen has to clear the bar and the banner. */
main [id] { scroll-margin-top: 10rem }

.eyebrow {
  color: var(--muted-foreground);
  font: 600 .75rem var(--font-sans);
  letter-spacing: .08em;
  text-transform: uppercase;
}

.words { font: 1.1rem/1.55 var(--font-heading); white-space: pre-wrap }
textarea.words { min-height: 8rem }

.statement q { display: block; color: var(--muted-foreground); font: italic 1.05rem/1.4 var(--font-heading); white-space: pre-line }
.choices { display: flex; flex-wrap: wrap; gap: .5rem }
.choices > * { flex: 1 1 auto }
.ballots button { flex-direction: column; gap: 0; height: auto; padding: .4rem }
.ballots small { color: var(--muted-foreground); font-size: .75rem; font-weight: 400 }

/* Each kind of business has one color, wherever it's shown. */
.awaiting-speakers, .awaiting-speech, .awaiting-next_speaker { --ink: var(--primary-text); --tint: var(--selected) }
.awaiting-nobody, .awaiting-adjournment { --ink: var(--muted-foreground); --tint: var(--secondary) }
.awaiting-ruling, .awaiting-new_chair { --ink: var(--warning); --tint: var(--warning-soft) }
.awaiting-votes { --ink: var(--appeal); --tint: color-mix(in srgb, var(--appeal) 12%, var(--card)) }
.awaiting-closure_votes { --ink: var(--closure); --tint: color-mix(in srgb, var(--closure) 12%, var(--card)) }
.awaiting-motion_votes { --ink: var(--motion); --tint: color-mix(in srgb, var(--motion) 12%, var(--card)) }

.sign-in { width: 100%; max-width: 24rem; margin-inline: auto }
.signed-out { visibility: hidden }
.sign-in-again { width: 26rem; border: 0; background: none; box-shadow: none }
.sign-in-again[open] { display: grid; gap: 1rem }
.sign-in-again > .row { order: -1 }
.sign-in-again::backdrop { background: var(--background) }
fieldset[name=code] { display: contents }

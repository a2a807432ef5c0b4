@import "stet/look";

/* The green of a chamber's benches. */
@palette { color: #1f5c47; gray: warm }

:root {
  --font-heading: "Iowan Old Style", Charter, Georgia, "Liberation Serif", serif;
  --font-size: 15px;
}

main, dialog { overflow-wrap: anywhere }
h1 { font-size: clamp(1.6rem, 4vw, 2.2rem); line-height: 1.15 }

.brand { font-family: var(--font-heading); font-size: 1.25rem }
.me { display: flex; align-items: center; gap: .5rem; color: inherit; line-height: 1.2; text-decoration: none }
.me small { display: block; color: var(--muted-foreground); text-transform: capitalize }
.short-form { max-width: 28rem }

.sign-in { width: 100%; max-width: 24rem; margin-inline: auto }
.signed-out { visibility: hidden }
.sign-in-again { width: 26rem; border: 0; background: none; box-shadow: none }
.sign-in-again[open] { display: grid; gap: 1rem }
.sign-in-again > .row { order: -1 }
.sign-in-again::backdrop { background: var(--background) }
fieldset[name=code] { display: contents }

.welcome { display: grid; gap: 2rem 4rem; max-width: 66rem; margin-inline: auto; padding: 2rem 1.25rem }
h1 { font-size: clamp(2.4rem, 7vw, 3.6rem) }
hgroup p { margin-top: .5rem; font-size: 1.15rem }

@media (min-width: 56rem) {
  .welcome { grid-template-columns: 1fr 24rem; align-content: center; min-height: 90dvh }
  .entrance { grid-area: 1 / 2 / 3; align-self: center }
}

@import "stet/look";

/* The blue of the sky after sunset. */
@palette { color: #3d4bb8 }

.sign-in { width: 100%; max-width: 24rem; margin-inline: auto }
.signed-out { visibility: hidden }
.sign-in-again { width: 26rem; border: 0; background: none; box-shadow: none }
.sign-in-again[open] { display: grid; gap: 1rem }
.sign-in-again > .row { order: -1 }
.sign-in-again::backdrop { background: var(--background) }
fieldset[name=code] { display: contents }

body { background: color-mix(in srgb, var(--primary) 4%, var(--background)) }
main > header :is(button, .button):not(.primary, .ghost) { box-shadow: inset 0 0 0 1px var(--border) }
h1 .badge { margin-inline-start: .25rem; letter-spacing: normal; vertical-align: middle }
.list small { white-space: normal }
.short-form { max-width: 28rem }
.full-width { max-width: none }

/* A night has the same color in the chart and in the lists. */
.fine { --mark: var(--primary-text) }
.unchecked { --mark: var(--muted-foreground) }
.missing { --mark: light-dark(#9a5b00, #f5c26b) }
.first_break { --mark: light-dark(#c62828, #ff8a80) }
.later_break { --mark: light-dark(#94605f, #c9a09d) }

/* Something to read or fill in, with what follows from it alongside. */
.workbench { display: grid; grid-template-columns: minmax(0, 1fr); gap: 1.5rem; align-items: start }
@media (min-width: 62rem) {
  .workbench { grid-template-columns: repeat(2, minmax(0, 1fr)) }
  .workbench > aside { position: sticky; top: 5rem }
}
.fields { display: grid; grid-template-columns: repeat(auto-fit, minmax(8.5rem, 1fr)); gap: .75rem; align-items: start }
.nights { display: grid; gap: .15rem; margin-inline: -.6rem; padding: 0; list-style: none }
.night .check-in { grid-column: -2; justify-content: space-between }

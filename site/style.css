@import "stet/look";

/* The build works out the page's colors from this one. `stet doc PAGE-PARTS.look` has the other settings, and the classes. */
@palette { color: #1d5c8a }

.sign-in { width: 100%; max-width: 24rem; margin-inline: auto }
.signed-out { visibility: hidden }
.sign-in-again { width: 26rem; border: 0; background: none; box-shadow: none }
.sign-in-again[open] { display: grid; gap: 1rem }
.sign-in-again > .row { order: -1 }
.sign-in-again::backdrop { background: var(--background) }
fieldset[name=code] { display: contents }
.short-form { max-width: 32rem }

/* Each thing that can happen to a peg has one color, wherever it's shown. */
.tint-renew { --tint: light-dark(#1d5c8a, #7db9e6) }
.tint-rest { --tint: light-dark(#6a55a8, #b9a8f0) }
.tint-leave, .tint-permanent { --tint: light-dark(#1f7355, #6fd0a8) }
.tint-winter { --tint: light-dark(#b4451f, #f5a07a) }
.tint-undecided { --tint: light-dark(#566471, #9aa8b5) }
.tinted { color: var(--tint); background: color-mix(in oklab, var(--tint) 12%, transparent) }
.edged { border-top: 4px solid var(--tint) }

.phone { white-space: nowrap; font-variant-numeric: tabular-nums }

@import "stet/look";

/* The build works out the page's colors from this one. `stet doc PAGE-PARTS.look` has the other settings, and the classes. */
@palette { color: #1d5c8a }

:root {
  --font-size: 16px;
  --font-heading: "Iowan Old Style", "Palatino Linotype", Charter, Georgia, serif;

  /* The hut is made of pine. */
  --wall: light-dark(#fbf4e8, #211b15);
  --wall-edge: light-dark(#e6d5bb, #3a2f23);
  --rail: light-dark(#dcb887, #54402a);
  --rail-text: light-dark(#4a2f14, #f1ddc0);
  --knob: light-dark(#6b4726, #b08a5e);
}

.sign-in { width: 100%; max-width: 24rem; margin-inline: auto }
.signed-out { visibility: hidden }
.sign-in-again { width: 26rem; border: 0; background: none; box-shadow: none }
.sign-in-again[open] { display: grid; gap: 1rem }
.sign-in-again > .row { order: -1 }
.sign-in-again::backdrop { background: var(--background) }
fieldset[name=code] { display: contents }
.columns { --column-width: 20rem }
.list small { white-space: normal }
.short-form { max-width: 32rem }

/* Each thing that can happen to a peg has one color, wherever it's shown. */
.tint-renew, .tint-renewed { --tint: light-dark(#1d5c8a, #7db9e6) }
.tint-rest, .tint-resting { --tint: light-dark(#6a55a8, #b9a8f0) }
.tint-leave, .tint-permanent, .tint-free { --tint: light-dark(#1f7355, #6fd0a8) }
.tint-winter, .tint-lent { --tint: light-dark(#b4451f, #f5a07a) }
.tint-undecided { --tint: light-dark(#566471, #9aa8b5) }
.tinted { color: var(--tint); background: color-mix(in oklab, var(--tint) 12%, transparent) }
.edged { border-top: 4px solid var(--tint) }

.phone { white-space: nowrap; font-variant-numeric: tabular-nums }
.message { white-space: pre-line; overflow-wrap: anywhere }

svg { width: 4.25rem; height: auto; stroke-linecap: round; stroke-linejoin: round }
.knob { fill: var(--knob) }
.hat { fill: color-mix(in oklab, var(--tint) 10%, var(--card)); stroke: var(--tint); stroke-width: 1.5 }
.knit { fill: none; stroke: var(--card); stroke-width: 2 }
.sign { fill: none; stroke: var(--tint); stroke-width: 2.2 }
.use-renewed .hat, .use-lent .hat { fill: var(--tint); stroke: var(--card); stroke-width: 1 }
.use-resting .hat, .use-free .hat { stroke-dasharray: 3 3.5 }

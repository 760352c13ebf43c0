/* There's a dot for each person in the line. */
.queue { display: flex; flex-wrap: wrap; align-items: center; gap: .4rem }
.queue span { width: .8rem; aspect-ratio: 1; border-radius: 50%; background: var(--border) }
.queue .ahead { background: var(--muted-foreground) }
.queue .here { width: 1.4rem; background: var(--primary) }

/* A date has to fit in half of a phone's width. */
.stats dd { font-size: clamp(1.25rem, 4vw, 2rem) }

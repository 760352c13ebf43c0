.call { flex-wrap: wrap; padding-block: .9rem }
.call > div { display: grid; justify-items: start; gap: .2rem; flex: 1 1 16rem }
.call > .row { flex-wrap: wrap; max-width: 100% }
.name { font-size: 1.1rem; font-weight: 600 }
.status { white-space: normal; align-items: baseline }

/* A yes is green for both kinds of place, since a winter's own color reads as a warning. */
.accept { color: var(--success); border-color: var(--success) }

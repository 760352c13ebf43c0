.choices { display: grid; gap: .75rem; grid-template-columns: repeat(auto-fit, minmax(11rem, 1fr)) }

.choice {
  display: grid;
  grid-template-columns: 1fr auto;
  align-content: start;
  gap: .4rem;
  padding: 1rem;
  border: 1px solid var(--border);
  border-radius: var(--radius);
  background: var(--card);
  text-align: start;
  white-space: normal;
}

.choice strong { font-size: 1.1rem }
.choice small { grid-column: 1 / -1; color: var(--muted-foreground) }
.choice :global(svg) { width: 1.4rem; height: 1.4rem; color: var(--tint) }
.choice:hover:enabled { border-color: var(--tint) }

.choice[aria-pressed=true] {
  border-color: var(--tint);
  box-shadow: 0 0 0 1px var(--tint);
  background: color-mix(in oklab, var(--tint) 10%, var(--card));
}

.wall {
  display: grid;
  grid-template-columns: repeat(auto-fill, minmax(min(8rem, 30%), 1fr));
  row-gap: 1.25rem;
  padding: 1.5rem 0;
  overflow: clip;
  border: 1px solid var(--wall-edge);
  border-radius: var(--radius);
  background: var(--wall);
  list-style: none;
}

.wall li {
  position: relative;
  display: grid;
  justify-items: center;
  align-content: start;
  gap: .1rem;
  padding-inline: .4rem;
  /* This is the rail that the pegs are on. */
  background: linear-gradient(var(--rail) 1.1rem, transparent 0);
  text-align: center;
  line-height: 1.25;
  overflow-wrap: anywhere;
}

.wall small { color: var(--tint) }

.plate {
  position: absolute;
  inset-inline-end: calc(50% + .7rem);
  color: var(--rail-text);
  font-size: .75rem;
  font-weight: 700;
  line-height: 1.1rem;
}

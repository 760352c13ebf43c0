.banner {
  position: relative;
  min-height: 15rem;
  padding: 2rem;
  overflow: clip;
  border-radius: calc(var(--radius) * 1.5);
  background: linear-gradient(#102a47, #2c6089 75%, #6f8fb0);
}

hgroup { position: relative; z-index: 1; max-width: 30rem }
hgroup :global(h1) { color: #fff; font-size: 2.25rem }
hgroup :global(p) { color: #dceaf5; font-size: 1.1rem }
svg { position: absolute; inset: auto 0 0; width: 100%; height: 13.75rem }

@media (max-width: 56rem) {
  .banner { padding: 1.25rem 1.25rem 8rem }
  hgroup :global(h1) { font-size: 1.75rem }
  svg { height: 10rem }
}

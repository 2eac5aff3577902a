.caution {
  display: grid;
  grid-template-columns: auto minmax(0, 1fr);
  gap: 0.6rem;
  padding: 0.7rem 0.9rem;
  border-radius: var(--radius);
  background: var(--warning-soft);
}

.caution > :global(svg) { margin-top: 0.15rem; color: var(--warning) }
.caution > div { display: grid; gap: 0.25rem; overflow-wrap: anywhere }
.caution h3 { font-family: inherit; font-size: inherit; font-weight: 600 }

.caution.giant { background: var(--destructive-soft) }
.caution.giant > :global(svg) { color: var(--destructive) }
.caution :global(code) { background: color-mix(in srgb, var(--foreground) 8%, transparent) }

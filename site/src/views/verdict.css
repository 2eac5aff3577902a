.verdict { display: grid; gap: 0.75rem; --tone: var(--warning-mark) }
.verdict.balanced { --tone: var(--train) }

header { display: flex; flex-wrap: wrap; align-items: start; gap: 0.75rem }
hgroup { flex: 1 1 17rem }
h2 { font-size: 1.6rem; line-height: 1.2; outline: none }
.mark { width: 1.8rem; height: 1.8rem; color: var(--tone) }

.caution {
  display: grid;
  grid-template-columns: auto minmax(0, 1fr);
  gap: 0.6rem;
  padding: 0.7rem 0.9rem;
  border-radius: var(--radius);
  background: var(--warning-soft);
}

.caution > :global(svg) { margin-top: 0.15rem; color: var(--warning) }
.caution > div { display: grid; gap: 0.25rem }
.caution h3 { font-family: inherit; font-size: inherit; font-weight: 600 }

.caution.giant { background: var(--destructive-soft) }
.caution.giant > :global(svg) { color: var(--destructive) }
.caution :global(code) { background: color-mix(in srgb, var(--foreground) 8%, transparent) }
.way-out { padding-inline-start: 0.7rem; border-inline-start: 2px solid var(--destructive) }

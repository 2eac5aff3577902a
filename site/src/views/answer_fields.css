select, input[type="range"] { width: 100% }

.values { display: flex; flex-wrap: wrap; gap: 0.3rem; margin: 0; padding: 0; list-style: none; font-size: 0.85rem }
.values li { max-width: 100%; margin: 0; padding: 0.1rem 0.55rem; overflow: hidden; border-radius: 1rem; background: var(--secondary); text-overflow: ellipsis; white-space: nowrap }
.values small, .values .more { color: var(--muted-foreground) }
.values .more { background: none }

.ticks { display: grid; gap: 0.45rem; max-height: 16rem; padding: 3px; overflow: auto }
.sampled { display: flex; align-items: baseline; gap: 0.5rem; min-width: 0 }
.sampled code { flex: none; max-width: 60% }
.sampled small { overflow: hidden; text-overflow: ellipsis; white-space: nowrap }

.share { color: var(--muted-foreground) }
.share strong { color: var(--foreground); font-family: var(--font-heading); font-size: 1.8rem }

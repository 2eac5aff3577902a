.meter { display: grid; grid-template-columns: minmax(5rem, 1fr) 2.8rem; align-items: center; gap: 0.5rem; min-width: 9rem }
.track { position: relative; height: 0.55rem; border-radius: 1rem; background: var(--secondary) }
.fill { display: block; height: 100%; border-radius: inherit; background: var(--tone) }
.target { position: absolute; inset-block: -0.2rem; width: 2px; margin-left: -1px; background: var(--foreground) }
.figure { font-variant-numeric: tabular-nums; font-weight: 500 }

.tone-plain { --tone: var(--dropped) }
.tone-leak { --tone: var(--leak) }
.tone-train { --tone: var(--train) }
.tone-test { --tone: var(--test) }

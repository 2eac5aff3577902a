.lesson { display: grid; gap: 1.1rem }
figure { margin: 0 }
svg { display: block; width: 100%; height: auto }
figcaption { margin-top: 0.4rem; color: var(--muted-foreground); font-size: 0.86rem }
figcaption strong { color: var(--foreground) }

circle { fill: var(--side) }
.halo { fill: none; stroke: var(--input) }
.halo.torn { fill: color-mix(in srgb, var(--leak) 8%, transparent); stroke: var(--leak); stroke-width: 1.4 }

.swatch:not(:first-child) { margin-inline-start: 1rem }
.ring { border: 1px solid var(--input) }

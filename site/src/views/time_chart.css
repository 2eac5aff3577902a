figure { margin: 0 }
svg { display: block; width: 100%; height: auto; border-bottom: 1px solid var(--input) }
.bar { fill: var(--side) }
.gap { fill: none; stroke: var(--foreground); stroke-width: 1.2 }

figcaption { display: flex; justify-content: space-between; gap: 0 1rem; margin-top: 0.3rem; color: var(--muted-foreground); font-size: 0.82rem }
.lead { color: var(--foreground); text-align: center }

@media (width < 40rem) {
  figcaption { flex-wrap: wrap }
  .lead { order: 1; width: 100% }
}

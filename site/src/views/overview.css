.totals { display: flex; flex-wrap: wrap; gap: 0.5rem 2rem; margin: 0 }
.totals dt, .totals small { color: var(--muted-foreground) }
.totals dd { margin: 0 }
.totals strong { font-family: var(--font-heading); font-size: 1.3rem; line-height: 1.2 }

header { display: flex; flex-wrap: wrap; align-items: center; justify-content: space-between; gap: 0.75rem }
.tears p { margin: 0 }
.tears h2 { line-height: 1.2 }

.pickable :global(.dot) { cursor: pointer }
.pickable :global(.dot:hover) { stroke: var(--foreground); stroke-width: 2 }

figure { display: grid; grid-template-columns: auto minmax(0, 1fr); align-items: center; gap: 0.3rem 0.75rem; margin: 0 }
.name { font-size: 0.82rem; font-variant-numeric: tabular-nums }
.strip { display: block; width: 100%; height: 1.5rem; border-radius: 4px; shape-rendering: crispEdges }
rect { fill: var(--side) }

/* A fold may validate very few rows, which still have to show. */
rect.role-validate { stroke: var(--side); stroke-width: 2px; vector-effect: non-scaling-stroke }

figcaption { display: grid; grid-column: 2; gap: 0.3rem; color: var(--muted-foreground); font-size: 0.82rem }
.axis { display: flex; justify-content: space-between; gap: 1rem }
.legend { display: flex; flex-wrap: wrap; gap: 0 1rem }
.role { white-space: nowrap }

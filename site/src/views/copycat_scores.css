dl { display: grid; grid-template-columns: auto minmax(0, 1fr); align-items: center; gap: 0.5rem 1.25rem; margin: 0.3rem 0 }
dt { color: inherit; font-weight: 500 }
dd { margin: 0 }

.checks { display: grid; grid-template-columns: minmax(0, 1fr); gap: 2rem }
.checks > :global(section) { display: grid; grid-template-columns: minmax(0, 1fr); gap: 0.5rem }

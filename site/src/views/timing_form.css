select, input { width: 100% }
.gap { display: grid; grid-template-columns: 6rem minmax(0, 1fr); align-items: end; gap: 0.5rem }
.gap p { padding-bottom: 0.45rem }

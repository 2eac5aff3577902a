.details { display: grid; grid-template-columns: minmax(0, 1fr); gap: 1.1rem; padding-top: 0.6rem }

.reasoning { display: grid; gap: 1.1rem; max-width: 46rem; margin: 0; padding-inline-start: 1.6rem; line-height: 1.6 }
.reasoning li { margin: 0; padding-inline-start: 0.3rem }
.reasoning li::marker { color: var(--train); font-family: var(--font-heading); font-size: 1.15rem; font-weight: 600 }
.reasoning p { overflow-wrap: anywhere }

.interview { display: grid; grid-template-columns: minmax(0, 1fr); gap: 2px; margin: 0; padding: 0; list-style: none }
li { margin: 0 }

.open { display: grid; gap: 0.7rem; margin-block: 0.5rem; box-shadow: 0 6px 24px -12px rgb(0 0 0 / 0.25) }
.open:first-child { margin-top: 0 }
.open h2 { font-size: 1.4rem; line-height: 1.22; outline: none }
.open > .link { justify-self: start }

.answered, .waiting {
  display: grid;
  grid-template-columns: auto 6.8rem minmax(0, 1fr) auto;
  align-items: center;
  gap: 0.6rem;
  width: 100%;
  padding: 0.5rem 0.6rem;
  border-radius: var(--radius);
  text-align: start;
}

.waiting, .topic { color: var(--muted-foreground) }
.waiting span { grid-column: span 3 }
.answer { font-weight: 500 }
.answered:hover { background: var(--accent) }
.answered > :global(svg:first-child) { color: var(--train) }
.pencil { width: 0.9rem; color: var(--muted-foreground) }

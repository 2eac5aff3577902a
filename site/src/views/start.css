.start {
  display: grid;
  grid-template-columns: minmax(0, 3fr) minmax(0, 2fr);
  align-items: start;
  gap: 2rem 2.5rem;
  max-width: 70rem;
  margin-inline: auto;
  padding: 3rem 1.5rem;
}

header { display: grid; gap: 0.9rem; align-self: center }
h1 { font-size: clamp(2rem, 4.4vw, 3.1rem); line-height: 1.08; text-wrap: balance }
.lead { color: var(--muted-foreground); font-size: 1.08rem; line-height: 1.55 }

.paste { grid-column: 1 }
.paste.dropping { border-color: var(--train); background: var(--selected) }
form { max-width: none }

textarea {
  width: 100%;
  max-width: none;
  height: 11rem;
  field-sizing: fixed;
  font-family: ui-monospace, "DejaVu Sans Mono", monospace;
  font-size: 0.82rem;
  white-space: pre;
}

.examples { display: grid; gap: 0.6rem }
.examples h2 { font-family: inherit }

@media (width < 52rem) {
  .start { grid-template-columns: minmax(0, 1fr); gap: 1.5rem; padding: 1.5rem 0.9rem }
}

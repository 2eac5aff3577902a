@import "stet/look";

@palette { color: #17808c; gray: warm }

:root {
  --font-heading: "Iowan Old Style", "Palatino Linotype", Palatino, Charter, Georgia, "Liberation Serif", serif;
  --radius: 8px;
  --background: var(--card);
  --paper: light-dark(#f8f6f1, #161514);

  /* Each of these means one thing, everywhere on the page. */
  --train: light-dark(#17808c, #46b8c4);
  --test: light-dark(#e08a1e, #f5a742);
  --dropped: light-dark(#b9b4aa, #66625b);
  --validate: light-dark(#4b2a8a, #e2ccff);
  --unused: light-dark(#4a3a1a26, #fff4e026);
  --leak: light-dark(#cf3340, #ff7079);
}

html, body { background: var(--paper) }

h1, h2, h3, p { margin: 0 }
h2 { font-size: 1.3rem }
h3 { font-size: 1.15rem }

h1, h2, h3 { font-family: var(--font-heading); font-weight: 600; letter-spacing: -0.01em }

code {
  padding: 0.08em 0.32em;
  border-radius: 4px;
  background: var(--secondary);
  font-size: 0.86em;
  overflow-wrap: anywhere;
}

.sheet {
  min-width: 0;
  padding: 1.25rem;
  border: 1px solid var(--border);
  border-radius: 12px;
  background: var(--card);
}

.unsplit { --side: light-dark(#5d6b75, #9aa8b2) }
.train, .role-fit { --side: var(--train) }
.test { --side: var(--test) }
.dropped { --side: var(--dropped) }
.role-validate { --side: var(--validate) }
.role-unused { --side: var(--unused) }

.swatch { display: inline-block; width: 0.7em; height: 0.7em; margin-inline-end: 0.45em; border-radius: 50%; background: var(--side) }

.eyebrow {
  color: var(--muted-foreground);
  font-size: 0.75rem;
  font-weight: 600;
  letter-spacing: 0.06em;
  text-transform: uppercase;
}

/* A button that's a whole card, with a title and a line under it. */
button.option {
  display: grid;
  justify-content: stretch;
  justify-items: start;
  align-content: start;
  gap: 0.15rem;
  width: 100%;
  height: auto;
  padding: 0.7rem 0.9rem;
  border: 1px solid var(--border);
  background: var(--card);
  text-align: start;
  white-space: normal;

  & small { color: var(--muted-foreground); font-weight: 400 }
  &:hover:enabled, &[aria-pressed="true"] { border-color: var(--train); background: var(--selected) }
}

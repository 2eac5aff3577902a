.row-dialog { display: grid; gap: 0.9rem; width: min(34rem, 100vw - 1.5rem) }
.row-dialog > * { margin: 0 }
header { display: flex; align-items: center; gap: 0.9rem }
h2 { white-space: nowrap }

.cells { display: flex; flex-wrap: wrap; gap: 0.5rem 1.4rem; padding: 0.75rem; border-radius: var(--radius); background: var(--muted) }
.cells dt { color: var(--muted-foreground); font-size: 0.78rem }
.cells dd { margin: 0; overflow-wrap: anywhere }

.tracer { display: flex; align-items: center; gap: 0.6rem }
.tracer input { width: 6rem }

.chain { max-height: 45vh; margin: 0; padding: 0 0 0 0.4rem; overflow: auto; list-style: none }
.chain li { position: relative; margin: 0; padding: 0 0 0.95rem 1.1rem; border-left: 2px solid var(--input); line-height: 1 }
.chain li:last-child { padding-bottom: 0.3rem; border-color: transparent }

.chain li::before {
  content: "";
  position: absolute;
  top: 0;
  left: -7px;
  width: 12px;
  height: 12px;
  border-radius: 50%;
  background: var(--foreground);
}

.top-bar, .workspace { max-width: 84rem; margin-inline: auto; padding-inline: 1.5rem }

.top-bar { display: flex; flex-wrap: wrap; align-items: center; gap: 0.4rem 0.75rem; padding-block: 1rem }
.top-bar h1 { flex: 1; font-size: 1.25rem; white-space: nowrap }
.source { color: var(--muted-foreground); overflow-wrap: anywhere }

.workspace {
  display: grid;
  grid-template-columns: minmax(20rem, 24rem) minmax(0, 1fr);
  align-items: start;
  gap: 1.5rem;
  padding-bottom: 4rem;
}

.asking, .findings { display: grid; grid-template-columns: minmax(0, 1fr); gap: 1rem }
.asking { gap: 0.6rem }
.lost-choice { overflow-wrap: anywhere }
.story { padding: 0.7rem 0.9rem; border-radius: var(--radius); background: var(--selected) }

/* Her answers stay in view beside the advice, where there's room. */
@media (width >= 60rem) and (height >= 44rem) {
  .asking.finished { position: sticky; top: 1rem }
}

@media (width < 60rem) {
  .top-bar, .workspace { padding-inline: 0.75rem }
  .top-bar h1 { flex-basis: 80% }
  .source { flex: 1 1 10rem }
  .workspace { grid-template-columns: minmax(0, 1fr) }
}

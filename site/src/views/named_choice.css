.named-choice { display: grid; grid-template-columns: minmax(0, 1fr); gap: 0.4rem; max-width: none; overflow-wrap: anywhere }

.fields { display: flex; flex-wrap: wrap; align-items: end; gap: 0.4rem 0.75rem }
.fields label { display: grid; grid-template-columns: minmax(0, 1fr); gap: 0.35rem; flex: 1 1 8rem; min-width: 0; max-width: 14rem }
.fields select, .fields :global(input) { width: 100%; min-width: 0 }

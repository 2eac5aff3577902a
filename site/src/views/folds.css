.folds { display: grid; grid-template-columns: minmax(0, 1fr); gap: 0.9rem }

.name, .unused { white-space: nowrap }
.times { display: block }
.times span { display: inline-block }
.outcomes { display: flex; flex-wrap: wrap; gap: 0 0.8rem; margin: 0; padding: 0; list-style: none }
.outcomes li { margin: 0; overflow-wrap: anywhere }

.rows { display: grid; grid-template-columns: minmax(0, 1fr); gap: 0.6rem }
.rows :global(:is(th, td)) { padding-inline: 0.6rem }

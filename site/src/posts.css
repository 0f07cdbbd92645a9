.post { display: grid; grid-template-columns: auto minmax(0, 1fr) auto; gap: 0.25rem 0.7rem; align-items: center }
.byline { display: flex; flex-wrap: wrap; column-gap: 0.6rem; align-items: baseline; overflow-wrap: anywhere }
.body { grid-area: 2 / 2 / auto / -1 }
.words { font: 1.125rem / 1.55 var(--font-heading); white-space: pre-wrap; overflow-wrap: anywhere }

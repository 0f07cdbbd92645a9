.thread { display: grid; grid-template-columns: minmax(0, 1fr); gap: 0.75rem }
.thread > button { justify-self: start; margin-inline-start: 2.3rem }
.reply { margin-inline-start: min(2.8rem, 4vw); padding-inline-start: 0.9rem; border-inline-start: 2px solid var(--border) }

.post { display: grid; grid-template-columns: auto minmax(0, 1fr) auto; gap: 0.25rem 0.7rem; align-items: center }
.byline { display: flex; flex-wrap: wrap; column-gap: 0.6rem; align-items: baseline; overflow-wrap: anywhere }
.body { grid-area: 2 / 2 / auto / -1 }
.words { font: 1.125rem / 1.55 var(--font-heading); white-space: pre-wrap; overflow-wrap: anywhere }
.actions { display: flex; align-items: center }
.heart { color: var(--muted-foreground) }
.heart[aria-pressed=true] { background: none; color: var(--primary-text) }
.heart[aria-pressed=true] :global(svg) { fill: currentColor }

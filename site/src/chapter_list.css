ol { display: grid; gap: 0.6rem; margin: 0; padding: 0; list-style: none }
li { position: relative; display: flex; flex-direction: column; margin: 0; border: 1px solid var(--border); border-radius: var(--radius) }
li:hover { border-color: var(--primary-text) }
a { color: inherit; font: 600 1.1rem / 1.3 var(--font-heading); text-decoration: none }
a::after { content: ""; position: absolute; inset: 0 }

.open-chapters { row-gap: 1rem; grid-template-columns: repeat(auto-fill, minmax(9.5rem, 1fr)) }
.open-chapters li { padding: 0.7rem 0.8rem; background: var(--card) }
.open-chapters .badge { position: absolute; inset-block-start: -0.55rem; inset-inline-end: 0.4rem; font-size: 0.75rem }
.open-chapters .no-comments { background: none; color: var(--muted-foreground) }
.open-chapters :global(.faces) { margin-block-start: 0.5rem }

.the-line { display: flex; gap: 0.5rem; align-items: center; margin-block-start: 0.75rem; color: var(--primary-text) }
.the-line::after { content: ""; flex: 1; height: 2px; background: var(--primary) }

:is(.sealed-chapters, .past-the-end) { grid-template-columns: repeat(auto-fill, minmax(3.4rem, 1fr)) }
:is(.sealed-chapters, .past-the-end) li { align-items: center; justify-content: center; min-height: 3.2rem; background: var(--hatching); color: var(--muted-foreground) }
:is(.sealed-chapters, .past-the-end) .written { background: var(--selected); color: var(--primary-text) }
:is(.sealed-chapters, .past-the-end) small { color: inherit; font-size: 0.7rem; line-height: 1.1 }

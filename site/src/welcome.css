.welcome { display: grid; gap: 2rem 5rem; align-content: center; max-width: 64rem; min-height: 100dvh; margin-inline: auto; padding: 2rem 1.25rem }
h1 { font-size: clamp(2rem, 5vw, 3.1rem); line-height: 1.08 }
.eyebrow { color: var(--primary-text) }

@media (min-width: 56rem) {
  .welcome { grid-template-columns: 1fr 23rem }
  .way-in { grid-area: 1 / 2 / span 2; align-self: center }
}

.spines { display: flex; gap: 0.5rem; margin-block: 0.5rem 2.5rem }
.spines span { position: relative; flex: 1; padding-block: 1.1rem; border: 1px solid var(--border); border-radius: 4px; background: var(--hatching); color: var(--muted-foreground); font: 600 1.1rem var(--font-heading); text-align: center }
.spines .open { border-color: var(--reading); background: var(--reading); color: var(--background) }
.last-open::after { content: ""; position: absolute; inset-block: -0.8rem; inset-inline-end: calc(-0.25rem - 2.5px); width: 3px; background: var(--primary) }

ul { display: grid; gap: 1rem; margin: 0; padding: 0 }
li { display: flex; gap: 0.9rem }
li :global(svg) { flex: none; margin-block-start: 0.15rem; color: var(--primary-text) }

.tile { position: relative; display: grid; grid-template-columns: auto minmax(0, 1fr); gap: 1.25rem; align-items: center }
.tile h3 { font-size: var(--title-size, 1.3rem); line-height: 1.2; margin-block-end: 0.2rem }
.tile a { color: inherit; text-decoration: none }
.tile a::after { content: ""; position: absolute; inset: 0 }
.tile:hover a { color: var(--primary-text) }

/* The reader's own lane of the track, with the line across it. */
.pages { position: relative; height: 0.4rem; margin-block-start: 1rem; border-radius: 1rem; background: var(--accent); pointer-events: none }
.read { height: 100%; border-radius: inherit; background: var(--reading) }
.opened { position: absolute; inset-block: -0.35rem; border-inline-end: 2px solid var(--primary) }

.badge, .tile :global(.next-checkpoint) { margin-block-start: 0.8rem }
dl { display: flex; flex-wrap: wrap; gap: 0.4rem 1.5rem; margin-block: 0.8rem 0 }
dl > div { display: block }
dt { color: var(--muted-foreground); font-size: 0.8rem }
dd { margin: 0; font-weight: 500 }

.cover {
  display: flex;
  flex: none;
  flex-direction: column;
  justify-content: space-between;
  width: 9em;
  height: 13em;
  padding: 2em 1em 1.5em 1.4em;
  overflow: hidden;
  border-radius: 0.2em 0.5em 0.5em 0.2em;
  outline: 1px solid #f3dfae55;
  outline-offset: -0.7em;
  background: linear-gradient(90deg, #0005, #fff2 0.3em, #0003 0.5em, #0000 0.9em), var(--cloth);
  box-shadow: 0 0.3em 0.9em #0004;
  color: #f8ebc8;
  font: calc(var(--cover-width, 5.5rem) / 9) / 1.15 var(--font-heading);
  text-align: center;
  overflow-wrap: anywhere;
}
.cover b { max-height: 6.9em; font-size: 0.95em; overflow: hidden }
.cover i { max-height: 2.3em; overflow: hidden; font-size: 0.8em }

.track { --names: 11.5rem; --numbers: 2.25rem; position: relative; padding-block: 2.2rem 0.4rem }
@media (max-width: 40rem) { .track { --names: 7.5rem } }

ol { position: relative; margin: 0; padding: 0; list-style: none }
.lane { display: grid; grid-template-columns: var(--names) 1fr var(--numbers); align-items: center; padding-block: 0.35rem }
.who { display: flex; gap: 0.6rem; align-items: center; min-width: 0; padding-inline-end: 0.75rem; line-height: 1.25 }
.who > div { min-width: 0 }
.who small { display: block }
.who :global(time) { display: inline-block }

/* A name wraps, since cutting it short would hide its number. */
.who :global(b) { display: block; font-weight: 500; overflow-wrap: anywhere }
.yours :global(b), .yours .number { font-weight: 700 }
.holding small { color: var(--warning); font-weight: 600 }
.number { text-align: end }

.pages { height: 0.55rem; border-radius: 1rem; background: var(--accent) }
.read { height: 100%; border-radius: inherit; background: var(--reading) }
.behind .read { background: var(--warning-mark) }

.zones { position: absolute; inset-block: 0; inset-inline: var(--names) var(--numbers); display: flex; justify-content: end }
.sealed { position: relative; border-radius: 0 var(--radius) var(--radius) 0; background: var(--hatching) }
.sealed small { display: flex; gap: 0.3rem; align-items: center; justify-content: end; padding: 0.55rem 0.7rem }
.sealed::before { content: ""; position: absolute; z-index: 1; inset-block: 0; inset-inline-start: -1px; width: 2px; background: var(--primary) }
.ribbon {
  position: absolute;
  z-index: 1;
  inset-inline-start: -1rem;
  width: 2rem;
  padding-block: 0.15rem 0.6rem;
  border-radius: 3px 3px 0 0;
  background: var(--primary);
  clip-path: polygon(0 0, 100% 0, 100% 70%, 50% 100%, 0 70%);
  color: var(--primary-foreground);
  font-size: 0.85rem;
  font-weight: 700;
  text-align: center;
}

/* A checkpoint is a tick under the lanes, and the next one runs up through them. */
.scheduled { margin-block-end: 1.4rem; padding-block-end: 0.8rem }
.mark { position: absolute; inset-block-end: 0; inset-inline-start: 0; height: 0.6rem; border-inline-end: 2px solid; color: var(--muted-foreground) }
.mark.next { z-index: 1; height: calc(100% - 2.2rem); border-inline-end-style: dashed; color: var(--foreground) }
.mark.due { color: var(--warning) }
.flag { position: absolute; inset-block-start: 100%; inset-inline-end: -2rem; display: flex; gap: 0.2rem; align-items: center; justify-content: center; width: 4rem; font-size: 0.85rem; font-weight: 600 }

@media (prefers-reduced-motion: no-preference) { .read, .sealed { transition: width 0.5s } }

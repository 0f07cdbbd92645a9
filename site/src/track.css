.track { --names: 11.5rem; --numbers: 2.25rem; position: relative }
@media (max-width: 40rem) { .track { --names: 7.5rem } }

ol { position: relative; margin: 0; padding: 0; list-style: none }
.lane { display: grid; grid-template-columns: var(--names) 1fr var(--numbers); align-items: center; padding-block: 0.35rem }
.who { display: flex; gap: 0.6rem; align-items: center; min-width: 0; padding-inline-end: 0.75rem; line-height: 1.25 }
.who > div { min-width: 0 }
.who b, .who small { display: block; overflow: hidden; text-overflow: ellipsis; white-space: nowrap }
.who b { font-weight: 500 }
.yours b, .yours .number { font-weight: 700 }
.number { text-align: end }

.pages { height: 0.55rem; border-radius: 1rem; background: var(--accent) }
.read { height: 100%; border-radius: inherit; background: var(--reading) }
@media (prefers-reduced-motion: no-preference) { .read { transition: width 0.4s } }

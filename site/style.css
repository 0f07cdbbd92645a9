@import "stet/look";

/* The color of a ribbon bookmark, on warm paper. */
@palette { color: #9a2c3a; gray: warm }

:root {
  --font-heading: "Iowan Old Style", "Palatino Linotype", Palatino, Charter, Georgia, "Liberation Serif", serif;
  --font-size: 15px;
  --reading: light-dark(#4a6b57, #8fb59c);
  --hatching: repeating-linear-gradient(135deg, var(--secondary) 0 2px, var(--muted) 2px 8px);
}

h1 { font-size: clamp(1.7rem, 5vw, 2.1rem); line-height: 1.15 }
h2 { font-size: 1.4rem }
h1, h2, h3 { font-family: var(--font-heading); overflow-wrap: anywhere }
small { color: var(--muted-foreground); font-size: 0.825rem }

/* The small line above a heading. */
.eyebrow { color: var(--muted-foreground); font: 600 0.75rem / 1.5 var(--font-sans); letter-spacing: 0.08em; text-transform: uppercase }
.eyebrow a { color: var(--primary-text); text-decoration: none }
.eyebrow a:hover { text-decoration: underline }

/* The main fact on a card. */
.figure { color: var(--foreground); font: 600 1.45rem / 1.25 var(--font-heading) }

/* A main column, and an aside that goes beside it if there's room. */
.with-side { display: grid; gap: 1.5rem 2.5rem; grid-template-columns: minmax(0, 1fr); align-items: start }
@media (min-width: 60rem) {
  .with-side { grid-template-columns: minmax(0, 1fr) 21rem }
  .with-side > aside { grid-area: 1 / 2 }
}
.sections { gap: 2.5rem }

/* With one column, the pass goes last, so that the conversation isn't pushed down by it. */
@media not (min-width: 60rem) {
  .with-side > aside { display: contents }
  .ticket { order: 1 }
}

.you { color: var(--muted-foreground); font-size: 0.825rem; font-style: italic; font-weight: 400 }

.faces { display: inline-flex; flex: none; align-items: center }
.faces .avatar { width: 1.75rem; height: 1.75rem; font-size: 0.75rem; box-shadow: 0 0 0 2px var(--card) }
.faces .avatar + .avatar { margin-inline-start: -0.2rem }
.faces small { margin-inline-start: 0.35rem }

.club-cards { display: grid; gap: 1.25rem; grid-template-columns: repeat(auto-fit, minmax(min(100%, 28rem), 1fr)) }
.club-card header { justify-content: space-between }
.club-card h2 a { color: inherit; text-decoration: none }
.club-card h2 a:hover { text-decoration: underline }

.members li { column-gap: 0.75rem }
.members .badge { align-self: center }
.members .row { gap: 0.125rem 0.5rem }
:is(.members, .takeovers, .schedule) small { white-space: normal }

@media (min-width: 40rem) { .now-reading, .club-card { --cover-width: 9rem; --title-size: 1.8rem } }
.shelf-heading { margin-block-start: 1.5rem }
.shelf { --cover-width: 4.5rem; --title-size: 1.1rem; display: grid; gap: 1.5rem; grid-template-columns: repeat(auto-fill, minmax(min(100%, 19rem), 1fr)) }
.book-heading { --cover-width: 4.5rem; display: flex; gap: 1.25rem; align-items: center; padding-block-end: 1rem }
.chapter-heading { display: flex; gap: 0.5rem; align-items: center; padding-block-end: 0.75rem }
:is(.book-heading, .chapter-heading) hgroup { flex: 1; min-width: 0 }
.ticket { border: 1px dashed var(--input); background: none; box-shadow: none }
.allowance { padding-block-start: 0.75rem; border-block-start: 1px solid var(--border) }

.next-checkpoint { display: flex; gap: 0.5rem; line-height: 1.35 }
.next-checkpoint svg { flex: none; margin-block-start: 0.15em }
.next-checkpoint small { display: block }

/* A checkpoint's fields. On a phone the time gets a row of its own, or it would be cut off. */
.entry { display: grid; grid-template-columns: 5rem minmax(0, 1fr) auto; gap: 0.5rem; align-items: start }
.entry input { width: 100%; min-width: 0 }
.entry > button { grid-area: 1 / 3; margin-block-start: 1.8rem }
@media (max-width: 30rem) {
  .entry { padding-block-end: 1rem; border-block-end: 1px solid var(--border) }
  .entry > :nth-child(2) { grid-area: 2 / 1 / auto / -1 }
}

.seal { display: flex; max-width: none; gap: 0.9rem; align-items: center; padding: 1rem; border: 1px solid var(--border); border-radius: var(--radius); background: var(--hatching) }
.seal > svg { box-sizing: content-box; flex: none; padding: 0.7rem; border-radius: 50%; background: var(--primary); color: var(--primary-foreground) }
.empty .row { justify-content: center; margin-block: 1rem 0.5rem }
.writing { max-width: none }
.writing textarea { width: 100%; max-width: none; min-height: 6rem; font: 1.125rem / 1.55 var(--font-heading) }

.cloth-moss { --cloth: #3f5a3c }
.cloth-ink { --cloth: #283a5c }
.cloth-claret { --cloth: #7a2433 }
.cloth-ochre { --cloth: #8a5a17 }
.cloth-plum { --cloth: #563563 }
.cloth-teal { --cloth: #1d5c61 }
.swatch { appearance: none; width: 2rem; height: 2.7rem; border: 0; border-radius: 2px 5px 5px 2px; background: var(--cloth) }
.swatch:checked { box-shadow: 0 0 0 2px var(--popover), 0 0 0 4px var(--foreground) }

.announcement { align-items: center; justify-items: center; padding-block: 3rem; text-align: center }
.announcement > * { margin-inline: auto }
.announcement > svg { width: 2.5rem; height: 2.5rem; color: var(--primary-text) }

.sign-in { width: 100%; max-width: 24rem; margin-inline: auto }
.signed-out { visibility: hidden }
.sign-in-again { width: 26rem; border: 0; background: none; box-shadow: none }
.sign-in-again[open] { display: grid; gap: 1rem }
.sign-in-again > .row { order: -1 }
.sign-in-again::backdrop { background: var(--background) }
fieldset[name=code] { display: contents }

@import "stet/look";

@palette { color: #3b3aa8; gray: warm }

/* Many screen reader users have some sight, so text is large and the focus is hard to miss. */
:root { --font-size: 1.125rem; --spacing: 4.5px; --radius: 0.75rem }
:focus-visible { outline: 3px solid var(--primary-text); outline-offset: 2px }
:is(h1, main):focus-visible { outline: none }
h1 { font-size: clamp(1.75rem, 1.2rem + 2.4vw, 2.6rem); line-height: 1.15; font-weight: 750 }
h2 { font-size: 1.45rem }
h3 { font-size: 1.2rem }

/* Typed text may have a word that fits on no line, and it turns up in dialogs and toasts too. */
body { overflow-wrap: anywhere }

/* But `anywhere` also lets a box be crushed to one letter. So a box that shares a line is as wide as
   its longest word, and takes a new line if need be. Only a word that's wider still is split. */
.list > li > :is(div, p), .card.columns > *, .data-table td { min-width: auto; max-width: 100%; overflow-wrap: break-word }

/* A button only stays beside its heading if all of its label fits there. */
main > header > :is(.button, button) { flex-basis: auto }

/* A column has room for a select that says "A bit of everything". */
.columns > * { flex-basis: 14rem }

/* A moderator's six links only stay apart if the longer ones get more of the bar. */
@media (width < 25rem) { .shell > header nav a { flex-basis: auto } }

/* On a tablet, or with the text enlarged, the links need a line of their own. */
@media (48rem <= width < 70rem) {
  .shell > header { flex-wrap: wrap; height: auto; row-gap: 0.25rem; padding-block: 0.5rem }
  .shell > header nav { flex-wrap: wrap }
}

.skip-link {
  position: fixed;
  inset: 0.5rem auto auto 0.5rem;
  z-index: 100;
  padding: 0.5rem 1rem;
  border-radius: var(--radius);
  background: var(--card);
}
.skip-link:not(:focus) { clip-path: inset(50%) }

.lead { max-width: 46rem; font-size: 1.25rem; color: var(--foreground) }
.welcome { padding-block: 2rem 1rem }

/* Each verdict and outlook has a tone, which is dark enough for text on a card, or light enough. */
.easy, .outlook-passable { --tone: light-dark(#0b5d32, #7fdca4) }
.awkward { --tone: light-dark(#7a4700, #f5c15e) }
.impossible, .outlook-blocked { --tone: light-dark(#a3151d, #ff9f9a) }
.untried, .outlook-unknown { --tone: light-dark(#57534e, #c4bfb8) }

/* Choosing a screen reader */
.software-links {
  display: grid;
  grid-template-columns: repeat(auto-fill, minmax(min(19rem, 100%), 1fr));
  gap: 0.75rem;
  padding: 0;
  list-style: none;
}
.software-links li {
  position: relative;
  display: grid;
  margin: 0;
  padding: 0.9rem 1.1rem;
  border: 1px solid var(--input);
  border-radius: var(--radius);
  background: var(--card);
}
.software-links li:hover { background: var(--accent) }
.software-links a { font-size: 1.2rem; font-weight: 650 }
.software-links a::after { content: ""; position: absolute; inset: 0 }

/* The stores */
.finder { display: flex; flex-wrap: wrap; align-items: end; gap: 0.5rem 1rem }
.finder > div { flex: 0 1 28rem }
.store-card {
  container-type: inline-size;
  display: grid;
  grid-template-columns: 1fr 27rem;
  align-items: center;
  gap: 1rem 2rem;
  border-inline-start: 0.4rem solid var(--tone);
}
.store-card h3 { font-size: 1.35rem }
.store-card p { margin-block: 0.35rem 0 }
.store-card .workaround { margin-block: 0.6rem }
.store-card .muted { font-size: 1rem }
@media (width < 60rem) { .store-card { grid-template-columns: 1fr } }

/* The four steps as stops on a line */
.track { display: grid; grid-template-columns: repeat(4, minmax(0, 1fr)); font-size: 0.95rem; line-height: 1.3 }
.stop { position: relative; display: grid; grid-row: span 3; grid-template-rows: subgrid; justify-items: center; text-align: center }
.stop:not(:last-child)::after {
  content: "";
  position: absolute;
  inset-block-start: calc(1.25rem - 2px);
  inset-inline-start: calc(50% + 1.5rem);
  width: calc(100% - 3rem);
  border-block-start: 4px dotted var(--border);
}
.stop.passed::after { border-block-start: 4px solid var(--foreground) }
.marker {
  display: grid;
  place-items: center;
  width: 2.5rem;
  height: 2.5rem;
  margin-block-end: 0.4rem;
  border: 2px solid var(--tone);
  border-radius: 50%;
  background: var(--tone);
  color: var(--card);
}
.marker svg { width: 1.3rem; height: 1.3rem; stroke-width: 2.75 }
.impossible .marker { border-radius: 0.4rem }
.untried .marker { border-style: dashed; background: none; color: var(--tone) }
.stop-verdict { color: var(--tone); font-weight: 650 }
@media (width < 30rem) { .track { font-size: 0.8rem } }

/* Where "Impossible" doesn't fit four times across, the line runs down the card. */
@container (width < 30ch) {
  .track { grid-template-columns: auto auto 1fr; gap: 1rem 0.75rem }
  .stop { grid-area: auto / span 3; grid-template: none / subgrid; place-items: center start; text-align: start }
  .stop:not(:last-child)::after { inset: calc(50% + 1.75rem - 2px) auto auto 0.875rem; width: 0.75rem; rotate: 90deg }
  .marker { margin: 0 }
}

/* One store */
.answer .forecast strong { display: block; margin-block-end: 0.35rem; font-size: 1.5rem; line-height: 1.25 }
.steps { display: grid; gap: 0.75rem }
.step { display: grid; align-items: baseline; gap: 0.6rem 1.5rem }
@media (width >= 50rem) {
  .step { grid-template-columns: 16rem minmax(0, 1fr) }
  .step > p { grid-column: 2 }
}
.step > * { margin: 0 }
.verdict { color: var(--tone); font-weight: 650 }
.dated { display: block; white-space: normal }
.typed { white-space: pre-line }
a.button, .wrapping { max-width: 100%; white-space: normal }
.workaround { padding: 0.6rem 0.9rem; border-radius: 0.5rem; background: color-mix(in srgb, var(--primary) 10%, var(--card)) }

/* Following */
.follow { display: grid; gap: 0.6rem }
.follow > * { margin: 0 }
.follow.news { border-inline-start: 0.4rem solid var(--primary) }

/* Whole reports */
.report { display: grid; gap: 0.6rem }
.report > * { margin: 0 }
.report dl { display: grid; grid-template-columns: 9rem minmax(0, 1fr); gap: 0.6rem 1rem; margin-block-end: 0.4rem }
.report dt { color: inherit; font-size: inherit; font-weight: 650 }
.report dd { display: grid; gap: 0.4rem; margin: 0 }
.takedown { display: flex; flex-wrap: wrap; align-items: center; justify-content: space-between; gap: 0.5rem 1rem }
.report dd p { margin: 0 }
@media (width < 40rem) { .report dl { grid-template-columns: 1fr; gap: 0.2rem } .report dd { margin-block-end: 0.5rem } }

/* The report form */
.full-width { max-width: none }
.short-field { max-width: 28rem }
.step-fields legend { float: inline-start; margin: 0; padding: 0 }
.step-fields h2 span { font-size: 1.125rem; font-weight: 400 }
.choices { display: grid; grid-template-columns: repeat(auto-fit, minmax(min(13rem, 100%), 1fr)); gap: 0.6rem }
.choices label { width: auto; align-items: start; padding: 0.75rem; border: 2px solid var(--border); border-radius: var(--radius) }
.choices label:has(:checked) { border-color: var(--tone); background: color-mix(in srgb, var(--tone) 8%, var(--card)) }
.choices strong { color: var(--tone) }
.choices small { display: block }

/* On a phone a table's rows become cards, whose labels are drawn but not spoken. So this keeps the
   headers for a screen reader, out of sight. "Sort by" stands in for their buttons, which would
   take the focus unseen. */
@media screen and (width <= 48rem) {
  .data-table thead { width: 1px; height: 1px; overflow: hidden; clip-path: inset(50%) }
  .data-table th { display: table-cell }
  .data-table th button { visibility: hidden }
  .data-table th button span { visibility: visible }
}

/* The moderators' table */
td .button + button { margin-inline-start: 0.5rem }

/* In columns, everything may wrap to make room for a whole name or address. Each of those two can
   claim up to half of what the others leave, so that a huge one doesn't push them off the screen. */
@media print, (width > 48rem) {
  .data-table td { white-space: normal }
  .data-table td :is(.button, button) { margin-block: 0.2rem; white-space: normal }
  .data-table td.wrapping { max-width: min(45vw - 18ch, 18rem) }
}

/* Signing in */
.sign-in { width: 100%; max-width: 28rem; margin-inline: auto }
.signed-out { visibility: hidden }
.sign-in-again { width: 30rem; border: 0; background: none; box-shadow: none }
.sign-in-again[open] { display: grid; gap: 1rem }
.sign-in-again > .row { order: -1 }
.sign-in-again::backdrop { background: var(--background) }
fieldset[name=code] { display: contents }
